.card { display: grid; grid-template-columns: minmax(0, 1fr); gap: .5rem }
h2 { font-size: 1.1rem }
header, h2, p { max-width: none; margin: 0 }
