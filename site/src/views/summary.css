.summary { display: grid; grid-template-columns: minmax(0, 1fr); gap: .6rem }
header { display: flex; align-items: start; justify-content: space-between; gap: .75rem }
header button { flex: none }
h2 { font-size: 1.55rem; font-weight: 500; overflow-wrap: anywhere }
h2 b { color: var(--suits); font-weight: 700 }

/* The houses keep to a sensible size, however many households are looking. */
.street { display: flex; flex-wrap: wrap; gap: 2px .6% }
.street i { flex: 1; min-width: 1.5%; max-width: 3.5%; transition: background-color .2s }

[data-standing] { aspect-ratio: 1; clip-path: polygon(50% 0, 100% 42%, 100% 100%, 0 100%, 0 42%) }
[data-standing=to_call] { background: var(--suits) }
[data-standing=priced_out] { background: light-dark(#e09a84, #b5634d) }
[data-standing=past_viewings] { background: light-dark(#a58fd6, #8068b8) }
[data-standing=wishes] { background: light-dark(#d6cfbd, #4d5149) }
[data-standing=deal_breaker] { background: light-dark(#8d887b, #8b8f86) }

/* The columns are fixed, so that a changing count can't rewrap them and shift the slider below. */
.tally {
  display: grid;
  grid-template-columns: repeat(auto-fit, minmax(6.2rem, 1fr));
  gap: .4rem .25rem;
  margin: 0;
  padding: 0;
  list-style: none;
}

.tally li { margin: 0; color: var(--muted-foreground); font-size: .8rem; line-height: 1.3 }
.tally b { display: flex; align-items: center; gap: .35rem; color: var(--foreground); font-size: 1.05rem }
.tally i { width: .75rem }
