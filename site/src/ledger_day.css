.page {
  background: var(--card);
  border: 1px solid var(--border);
  border-radius: 2px var(--radius) var(--radius) 2px;
  box-shadow: 0 2px 0 -1px var(--card), 0 2px 0 var(--border), 0 6px 14px -8px #4a381840;
  padding-bottom: .75rem;
}
.page > header { display: flex; align-items: center; gap: .75rem; padding: .9rem 1rem .4rem }
h2, p { margin: 0 }
h2 span { font-weight: 400; color: var(--muted-foreground) }
.blank { padding: .25rem 1rem 0; color: var(--muted-foreground); font-style: italic }
ol { list-style: none; margin: 0; padding: 0 }

/* The red margin is drawn behind the lines, so that it runs unbroken down the page. */
.line {
  --margin: 5.25rem;
  display: grid;
  grid-template-columns: var(--margin) minmax(0, 1fr) 5.5rem 5.5rem 6.25rem 2.5rem;
  align-items: baseline;
  margin: 0;
  padding: .5rem 0;
  border-bottom: 1px solid var(--rule);
  background: linear-gradient(var(--red-rule) 0 0) var(--margin) 0 / 1px 100% no-repeat;
  scroll-margin: 40vh;
}
.line > * { grid-row: 1 }
.time { grid-column: 1; padding-inline-end: .6rem; text-align: end; font-size: .8rem; color: var(--muted-foreground); white-space: nowrap }
.what { grid-column: 2; display: flex; flex-wrap: wrap; align-items: baseline; column-gap: .6rem; padding-inline-start: .75rem; overflow-wrap: anywhere }
.what b { font-weight: 600 }
.what small, .crew { font-size: .8rem; color: var(--muted-foreground) }
.crew { display: block; flex: 100% }
.what em { color: var(--late-ink) }
.in, .out, .held { text-align: end; font-variant-numeric: tabular-nums; white-space: nowrap }
.in { grid-column: 3 }
.out { grid-column: 4 }
.held { grid-column: 5; color: var(--muted-foreground) }
.headings { font-size: .78rem; color: var(--muted-foreground); border-bottom-color: var(--red-rule) }
.more { grid-column: -2; align-self: start; justify-self: center; margin-block: -.3rem }
del { color: var(--muted-foreground); text-decoration: line-through 1px var(--destructive) }

.count { background-color: var(--muted); border-bottom: 3px double var(--muted-foreground) }
.sought { outline: 2px solid var(--warning-mark); outline-offset: -2px }
.count .held { color: var(--foreground); font-weight: 700 }
.line > .verdict {
  grid-area: 2 / 2 / auto / -2;
  max-width: none;
  display: flex;
  flex-wrap: wrap;
  align-items: center;
  justify-content: space-between;
  gap: .25rem 1rem;
  margin-top: .15rem;
  padding-inline-start: .75rem;
  font-size: .8rem;
  color: var(--muted-foreground);
}

.settled { flex: 100%; text-align: end; font-style: italic }

/* A narrow page has one column of sums, with a sign on each. */
@media (max-width: 40rem) {
  .line { --margin: 4.25rem; grid-template-columns: var(--margin) minmax(0, 1fr) auto 2.5rem }
  .time { font-size: .72rem; padding-inline-end: .4rem }
  .in, .out, .held { grid-column: 3; padding-inline-start: .5rem }
  .in::before { content: "+" }
  .out::before { content: "−" }
  .running, .headings :is(.in, .out, .held) { display: none }
  .what { display: block }
  .line > .verdict { grid-column-end: -1; padding-inline-end: .75rem }
}
