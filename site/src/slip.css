.pair { display: grid; grid-template-columns: 1fr 1fr; gap: .75rem }

/* Radio buttons that are drawn as the tabs of an index card. */
.headings { display: flex; border-bottom: 1px solid var(--red-rule) }
.headings label {
  position: relative;
  display: block;
  flex: auto;
  padding: .55rem .25rem;
  border-radius: var(--radius) var(--radius) 0 0;
  text-align: center;
  cursor: pointer;
}
.headings label:hover { background: var(--muted) }
.headings label:has(:checked) { background: var(--primary); color: var(--primary-foreground) }
.headings label:has(:focus-visible) { outline: 2px solid var(--ring); outline-offset: 2px }
.headings input { position: absolute; inset: 0; width: 100%; height: 100%; margin: 0; opacity: 0 }

.duty { display: flex; flex-flow: row wrap; gap: .4rem 1.25rem }
.duty small { flex: 100%; color: var(--muted-foreground) }
