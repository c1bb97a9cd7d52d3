.closing { display: flex; align-items: center; gap: .5rem 1rem; max-width: none }
p.closing { border: 1px solid var(--border) }
div.closing { border: 1px solid var(--warning-mark); flex-wrap: wrap; justify-content: space-between }
div.closing > div { flex: 1 20rem; display: grid; gap: .35rem }
div.closing p { margin: 0 }
