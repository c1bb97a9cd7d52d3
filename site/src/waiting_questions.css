.waiting { max-width: none; gap: .5rem; border-inline-start: 4px solid var(--late-ink) }
button { justify-self: end }
h2 { margin: 0; font-size: 1.1rem }
