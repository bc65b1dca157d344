.register { display: grid; grid-template-columns: minmax(0, 1fr); gap: .75rem; font-size: .92rem }
.register :global(tr) { --row-background: var(--panel) }
.register :global(th) { background: var(--panel) }
.register :global(td) { white-space: normal }
.why { color: var(--muted-foreground) }
