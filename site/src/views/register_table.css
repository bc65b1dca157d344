.register { --background: var(--panel); display: grid; grid-template-columns: minmax(0, 1fr); gap: .75rem; font-size: .92rem }
.register :global(td) { white-space: normal }
.why { color: var(--muted-foreground) }
