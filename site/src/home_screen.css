.week { --gap: .25rem; min-height: 2rem }
.week b { margin-inline-end: auto; font-weight: 600 }
