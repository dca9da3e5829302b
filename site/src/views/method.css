.method { width: 44rem }

h2 { outline: none }
dl { display: block }
dt { margin-top: 0.9rem; font-weight: 650; color: var(--foreground) }
dd { margin: 0.15rem 0 0 }
