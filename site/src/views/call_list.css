.order { margin: 0 0 .4rem; font-size: .86rem }
.calls { display: grid; grid-template-columns: minmax(0, 1fr); gap: .75rem; margin: .75rem 0 0; padding: 0; list-style: none }
.call { display: grid; gap: .7rem; margin: 0 }
.call header { display: grid; grid-template-columns: auto minmax(0, 1fr) auto; align-items: start; gap: 0 .75rem }

.rank {
  display: grid;
  flex: none;
  place-items: center;
  width: 1.9rem;
  height: 1.9rem;
  border-radius: 50%;
  background: var(--primary);
  color: var(--primary-foreground);
  font-weight: 600;
}

.who h3 { font-size: 1.2rem }
.limit { display: grid; text-align: end }
.limit small { color: var(--muted-foreground); white-space: nowrap }
.limit b { font-size: 1.05rem; font-variant-numeric: tabular-nums }

.contact { display: flex; flex-wrap: wrap; align-items: center; gap: .3rem .6rem; margin-top: .25rem }
.phone { overflow-wrap: anywhere; display: inline-flex; align-items: center; gap: .3rem; color: var(--muted-foreground); font-size: .86rem }

/* On a phone, the number and the position get a whole row. */
@media (width < 520px) {
  .who { display: contents }
  .who .contact { grid-area: 2 / 1 / 3 / -1 }
}
