.points { display: grid; gap: .3rem }
.point { display: grid; gap: .4rem; margin-bottom: .3rem; padding-bottom: .6rem; border-bottom: 1px solid var(--rule) }
.strengths { display: grid; grid-template-columns: minmax(0, 1fr) repeat(3, auto); align-items: center; gap: .25rem }
.strengths b { font-weight: 500; line-height: 1.15 }
.choices { display: flex; flex-wrap: wrap; gap: .25rem }
.unchosen { font-size: .86rem }

/* Each is a real radio button or checkbox, which lies unseen over its label. */
.choice {
  --tone: var(--suits);

  position: relative;
  display: flex;
  align-items: center;
  justify-content: center;
  min-width: 2.6rem;
  min-height: 2rem;
  padding: 0 .55rem;
  border: 1px solid var(--rule);
  border-radius: var(--radius);
  font-size: .86rem;
  font-weight: 400;
  white-space: nowrap;
}

.choice input { position: absolute; inset: 0; width: 100%; height: 100%; margin: 0; opacity: 0; cursor: pointer }
.choice:has(:checked) { border-color: var(--tone); background: var(--tone); color: var(--panel) }
.choice:has(:focus-visible) { outline: 2px solid var(--foreground); outline-offset: 1px }
.deal_breaker { --tone: var(--asking) }
.choice.neither:has(:checked) { border-color: var(--muted-foreground); background: var(--rule); color: inherit }

@media (forced-colors: active) {
  .choice:has(:checked) { border-width: 3px }
}
