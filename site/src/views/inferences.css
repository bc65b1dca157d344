.summary { display: flex; align-items: center; justify-content: space-between; gap: 1rem; margin-bottom: .75rem; font-size: .86rem }
.summary button { flex: none }

ul { margin: 0; padding: 0; list-style: none }
li { margin: 0 }

.households { display: grid; gap: .75rem }
.household { display: grid; gap: .6rem }
.household header { display: flex; align-items: center; justify-content: space-between; gap: .5rem }
.household h3 { font-size: 1.1rem }

.lessons { display: grid; gap: .4rem }

.lesson {
  padding: .5rem .7rem;
  border-radius: var(--radius);
  background: color-mix(in srgb, var(--inferred) 7%, transparent);
}

.lesson label { display: flex; align-items: center; gap: .6rem; cursor: pointer }
.lesson input { flex: none; margin: 0 }
.lesson input:checked { background-color: var(--inferred) }
.statement { flex: 1; font-weight: 600 }
.lesson small { color: var(--inferred); font-size: .72rem; font-weight: 600; letter-spacing: .06em; text-transform: uppercase }

.off { background: color-mix(in srgb, var(--foreground) 4%, transparent) }
.off .statement { color: var(--muted-foreground); text-decoration: line-through }
.off small { color: var(--muted-foreground) }

.evidence { display: grid; gap: .15rem; margin-top: .3rem; color: var(--muted-foreground); font-size: .86rem; overflow-wrap: anywhere }
.evidence b { color: var(--foreground); font-weight: 500 }
.evidence q { font-style: italic }
