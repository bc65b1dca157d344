.difference {
  display: grid;
  gap: .3rem;
  margin-bottom: .75rem;
  padding: .65rem .9rem;
  border-radius: 12px;
  background: color-mix(in srgb, var(--inferred) 10%, transparent);
}

.difference p > :global(svg) { margin-inline-end: .5rem; color: var(--inferred) }
.difference :global(button) { text-decoration: underline dotted; text-underline-offset: .2em }
.difference b { color: var(--inferred); font-weight: 600 }
