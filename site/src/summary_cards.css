.card { display: grid; gap: .5rem; align-content: start; scroll-margin-top: 5rem }
header { display: flex; align-items: baseline; justify-content: space-between; gap: .5rem }
h2, p { margin: 0 }
h2 { font-size: 1.1rem }
small { color: var(--muted-foreground) }
.figure { font: 600 1.75rem/1.1 var(--font-heading); font-variant-numeric: lining-nums }

.drawer { background: var(--binding); color: var(--gilt); border: 0; outline: 1px solid #b99c5580; outline-offset: -6px }
.drawer h2 { font-weight: 400 }
.drawer .figure { font-size: 2.75rem; color: #fff }
.drawer a { color: inherit; text-decoration: underline }
@media (min-width: 62rem) {
  .drawer a { display: none }
}

.explained { color: var(--late-ink); font-style: italic }
.gaps { list-style: none; margin: 0; padding: 0 }
.gaps:empty { display: none }
.gaps li { display: flex; flex-wrap: wrap; align-items: center; gap: .35rem; margin: 0; padding: .6rem 0; border-top: 1px solid var(--rule) }
.gaps button { padding-inline: .5rem }
.link { justify-self: start }

.spending { display: grid; grid-template-columns: 1fr; gap: .55rem; margin: 0 }
.spending > div { display: grid; grid-template-columns: 1fr auto; gap: .2rem .5rem }
.spending dt { color: inherit; font: inherit }
.spending dd { margin: 0; font-variant-numeric: tabular-nums }
.bar { grid-column: 1 / -1; min-width: 3px; height: 6px; border-radius: 3px; background: var(--chart-1); transition: width .4s }
.total { padding-top: .5rem; border-top: 3px double var(--muted-foreground); font-weight: 700 }
