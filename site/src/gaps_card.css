.card { display: grid; gap: .5rem; align-content: start }
h2 { margin: 0; font-size: 1.1rem }

.to-ask { list-style: none; margin: 0; padding: 0 }
.to-ask li { display: flex; margin: 0; border-top: 1px solid var(--rule) }
.about { flex: 1; min-width: 0; display: flex; flex-wrap: wrap; align-items: center; gap: .25rem .75rem; padding: .5rem 0 }
.verdict { display: flex; align-items: center; gap: .75rem; margin-inline-start: auto }
.to-ask small { display: block; color: var(--muted-foreground) }
.to-ask .changed { color: var(--late-ink) }

/* The label is as tall as the row, so that a thumb can hit it. */
.tick { display: flex; align-items: center; justify-content: center; width: 2.75rem; margin-inline-start: -.75rem }

.settle { display: flex; flex-wrap: wrap; gap: .5rem; padding-block: .75rem .25rem; border-top: 1px solid var(--rule); margin-top: -.5rem; background: var(--card) }
.settle small { flex: 100%; color: var(--muted-foreground) }

/* A month's list can be longer than the screen. On a phone, the nav is at the foot. */
.has-ticks { position: sticky; bottom: 0 }
@media (max-width: 40rem) {
  .has-ticks { bottom: 3.5rem }
  .settle button { flex: 1; min-height: 2.75rem }
}
