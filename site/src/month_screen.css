.card { display: grid; gap: .5rem; align-content: start }
header > .row { margin-inline-end: auto }
h2 { margin: 0; font-size: 1.1rem }

.statement { display: block; margin: 0 }
.statement > div { display: flex; flex-wrap: wrap; justify-content: space-between; gap: .15rem 1rem; padding: .4rem 0; border-bottom: 1px solid var(--rule) }
.statement > div:last-child { border-bottom: 3px double var(--muted-foreground); font-weight: 700 }
.statement dt { color: inherit; font: inherit }
.statement dd { margin: 0; font-variant-numeric: tabular-nums }
.parts { flex: 100%; padding-inline: .75rem 0; font-size: .85rem; color: var(--muted-foreground) }
.parts p { display: flex; justify-content: space-between; margin: 0 }

.cards { display: grid; grid-template-columns: minmax(0, 1fr); gap: 1rem; align-items: start }
@media (min-width: 62rem) {
  .cards { grid-template-columns: 2fr 3.4fr 2fr }
}

.history { display: grid; grid-template-columns: repeat(auto-fit, minmax(min(100%, 20rem), 1fr)); gap: 1rem; align-items: start }
.history:empty { display: none }
