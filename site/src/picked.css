.picked { list-style: none; margin: 0; padding: 0; border-top: 1px solid var(--rule) }
.picked li { display: flex; flex-wrap: wrap; align-items: center; gap: .25rem .75rem; margin: 0; padding: .5rem 0; border-bottom: 1px solid var(--rule) }
