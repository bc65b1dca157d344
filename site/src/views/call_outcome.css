.outcome { display: flex; flex-wrap: wrap; align-items: center; gap: .5rem; min-height: 2rem; outline: 0 }
.state { display: inline-flex; align-items: center; gap: .4rem; font-weight: 600 }
.seen { flex-basis: 100%; color: var(--compromise); font-weight: 600 }
.confirmed { color: var(--suits) }
