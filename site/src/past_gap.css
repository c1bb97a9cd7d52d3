p { margin: 0 }
a { color: inherit; font-weight: 600; text-decoration: none }
a:hover { text-decoration: underline }
b { font-weight: 600; white-space: nowrap }
