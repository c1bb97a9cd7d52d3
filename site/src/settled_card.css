.stretch { justify-self: stretch; display: flex; flex-wrap: wrap; align-items: center; gap: .25rem .75rem }
