.card { display: grid; gap: .5rem; align-content: start }
h2 { margin: 0; font-size: 1.1rem }

.to-ask { list-style: none; margin: 0; padding: 0 }
.to-ask li { display: flex; flex-wrap: wrap; align-items: center; gap: .25rem .75rem; margin: 0; padding: .5rem 0; border-top: 1px solid var(--rule) }
.to-ask small { display: block; color: var(--muted-foreground) }
.to-ask .changed { color: var(--late-ink) }
