.week { --gap: .25rem; min-height: 2rem }
.week b { margin-inline-end: auto; font-weight: 600 }
.top { display: flex; flex-wrap: wrap; align-items: center; justify-content: space-between; gap: .75rem }
.actions { --gap: .5rem }
.actions button { min-height: 2.5rem }
.desk, .pages, .summary { display: grid; grid-template-columns: minmax(0, 1fr); gap: 1rem; align-content: start }

@media (min-width: 62rem) {
  .desk { grid-template: auto 1fr / minmax(0, 1fr) 22.5rem; column-gap: 1.5rem }
  .pages { grid-area: 1 / 1 / 3 }
}

@media (max-width: 40rem) {
  .actions { flex: 100%; display: grid; grid-template-columns: 1fr 1fr }
  .actions button { min-height: 2.75rem }
}
