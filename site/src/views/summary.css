.summary { display: grid; grid-template-columns: minmax(0, 1fr); gap: .6rem }
h2 { font-size: 1.55rem; font-weight: 500; overflow-wrap: anywhere }
h2 b { color: var(--suits); font-weight: 700 }

.street { display: flex; gap: .6% }
.street i { flex: 1; transition: background-color .2s }

[data-standing] { aspect-ratio: 1; clip-path: polygon(50% 0, 100% 42%, 100% 100%, 0 100%, 0 42%) }
[data-standing=to_call] { background: var(--suits) }
[data-standing=priced_out] { background: light-dark(#e09a84, #b5634d) }
[data-standing=past_viewings] { background: light-dark(#a58fd6, #8068b8) }
[data-standing=wishes] { background: light-dark(#d6cfbd, #4d5149) }
[data-standing=deal_breaker] { background: light-dark(#8d887b, #8b8f86) }

.tally { display: flex; flex-wrap: wrap; gap: .2rem .9rem; margin: 0; padding: 0; font-size: .84rem; list-style: none }
.tally li { display: flex; align-items: center; gap: .3rem; margin: 0; font-variant-numeric: tabular-nums }
.tally i { width: .7rem }

.difference {
  display: grid;
  gap: .3rem;
  margin-bottom: .75rem;
  padding: .65rem .9rem;
  border-radius: 12px;
  background: color-mix(in srgb, var(--inferred) 10%, transparent);
}

.difference p > :global(svg) { margin-inline-end: .5rem; color: var(--inferred) }
.difference :global(button) { text-decoration: underline dotted; text-underline-offset: .2em }
.difference b { color: var(--inferred); font-weight: 600 }
