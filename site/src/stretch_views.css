.stamps { display: inline-flex; flex-wrap: wrap; align-items: baseline; justify-content: end; gap: .1rem .5rem; margin-inline-start: auto }
.was { font-size: .8rem; color: var(--muted-foreground); white-space: nowrap }
.stamp { padding: .05rem .45rem; border: 1.5px solid; border-radius: 3px; font-size: .85rem; white-space: nowrap }
.stamp.success { padding-inline: 0; border-color: transparent; font-weight: 400 }
.stamp.success::before { content: "✓ " }
@media (prefers-reduced-motion: no-preference) {
  .stamp { animation: stamp .35s ease-out }
}
@keyframes stamp { from { scale: 1.4; opacity: 0 } }

/* In a row that wraps, the times have a line to themselves. */
.times { flex: 100%; color: inherit; font-weight: 600; text-decoration: none }
.times:hover { text-decoration: underline }

.span-line { margin: 0 }
.span-line b { font-weight: 600; white-space: nowrap }
