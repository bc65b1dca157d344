.entries { display: grid; gap: .55rem; padding-top: 1rem; border-top: 1px solid var(--rule); outline: 0 }
h3 { font-size: 1.1rem }

.entry { display: grid; gap: .4rem; padding: .65rem .8rem; border: 1px solid var(--rule); border-radius: var(--radius) }
dl { display: grid; grid-template-columns: auto minmax(0, 1fr); gap: .1rem .8rem; margin: 0; font-size: .92rem }
dt { color: var(--muted-foreground); font-weight: 400 }
dd { margin: 0 }
