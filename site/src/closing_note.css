.closing { display: flex; align-items: center; gap: .5rem 1rem; max-width: none }
div.closing { flex-wrap: wrap; justify-content: space-between }
