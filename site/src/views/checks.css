.checks { display: flex; flex-wrap: wrap; gap: .35rem; margin: 0; padding: 0; list-style: none }

.chip {
  --tone: var(--suits);

  position: relative;
  display: inline-flex;
  align-items: center;
  gap: .3rem;
  margin: 0;
  padding: .12rem .55rem;
  border: 0;
  border-radius: 1rem;
  background: color-mix(in srgb, var(--tone) 11%, transparent);
  color: var(--tone);
  font-size: .86rem;
}

.chip[data-mark=excused] { --tone: var(--inferred) }
.chip[data-mark=compromise] { --tone: var(--compromise) }
.chip[data-mark=broken] { --tone: var(--asking) }

.marks { display: flex; flex-wrap: wrap; gap: .1rem .9rem; margin: 0; padding: 0; font-size: .78rem; list-style: none }
.marks li { display: inline-flex; align-items: center; gap: .3rem; margin: 0 }
