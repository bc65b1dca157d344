.diary { display: grid; gap: .75rem; padding: 1rem }
header { display: flex; align-items: baseline; justify-content: space-between }
h2 { font-size: 1.4rem }
footer { display: flex; gap: .5rem }
footer .primary { flex: 1 }

.slots { display: grid; gap: .4rem; margin: 0; padding: 0; outline: 0; list-style: none }
.slot { margin: 0 }
.free, .booking { min-height: 3.2rem; border-radius: var(--radius) }

.free {
  display: flex;
  align-items: center;
  gap: 2.4rem;
  padding: 0 .85rem;
  border: 1px dashed var(--rule);
  color: var(--muted-foreground);
}

.booking {
  --tone: var(--suits);

  display: grid;
  grid-template-columns: auto minmax(0, 1fr) auto;
  align-items: center;
  gap: .2rem .3rem;
  padding: .35rem .3rem;
  background: color-mix(in srgb, var(--tone) 11%, transparent);
}

.booking .time {
  width: 5.3rem;
  padding-inline: .55rem 1.7rem;
  border-color: transparent;
  background-color: transparent;
  color: var(--tone);
  font-weight: 700;
}

.holder { min-width: 0; overflow-wrap: anywhere; white-space: normal }
.visitor { display: grid; justify-items: start; line-height: 1.25 }
.chain { color: var(--compromise) }
.lapsed { --tone: var(--asking) }
.lapse { grid-column: 1 / -1; padding: 0 .6rem .2rem; color: var(--asking); font-size: .82rem }
