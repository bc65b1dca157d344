.pricing { display: grid; gap: .6rem }
header { position: relative; display: flex; flex-wrap: wrap; align-items: center; justify-content: space-between; gap: .5rem 1rem }

.asking { display: flex; align-items: center; gap: .6rem; white-space: nowrap }
.asking input { width: 8.6rem; color: var(--asking); font-size: 1.3rem; font-weight: 700 }

/* A problem takes the key's place, so that nothing moves when it appears. */
header:has(.problem) .key { visibility: hidden }

.problem {
  position: absolute;
  inset: auto 0 0 auto;
  width: min(100%, 22.5rem);
  font-size: .86rem;
  line-height: 1.3;
}

ul, ol { margin: 0; padding: 0; list-style: none }
li { margin: 0 }

.caption { grid-column: 1 / -1; color: var(--foreground) }
.key { display: grid; grid-template-columns: repeat(3, auto); gap: 0 .7rem; color: var(--muted-foreground); font-size: .78rem }
.key i { display: inline-block; width: .9rem; height: .6rem; margin-inline-end: .3rem; border-radius: 2px }
.stated { background: var(--suits) }
.gained { background: var(--inferred) }
.lost { border: 1px dashed var(--inferred) }

/* The slider, the bars and the scale all run between the same two columns. */
.ladder {
  --names: 7.8rem;
  --amounts: 4.6rem;
  --thumb: 22px;

  position: relative;
  padding-bottom: 1.3rem;
}

/* A thumb's middle stops half a thumb short of each end, so the slider overhangs by that much. */
[type=range] {
  position: relative;
  z-index: 1;
  display: block;
  width: calc(100% - var(--names) - var(--amounts) + var(--thumb));
  height: 28px;
  min-height: 0;
  margin: 0 0 .2rem calc(var(--names) - var(--thumb) / 2);
  padding: 0;
  border: 0;
  background: linear-gradient(var(--rule) 0 0) center / calc(100% - var(--thumb)) 6px no-repeat;
  cursor: ew-resize;
  appearance: none;
}

[type=range]::-webkit-slider-thumb {
  width: var(--thumb);
  height: var(--thumb);
  border: 3px solid var(--panel);
  border-radius: 50%;
  background: var(--asking);
  box-shadow: 0 0 0 1.5px var(--asking);
  appearance: none;
}

[type=range]::-moz-range-thumb {
  box-sizing: border-box;
  width: var(--thumb);
  height: var(--thumb);
  border: 3px solid var(--panel);
  border-radius: 50%;
  background: var(--asking);
  box-shadow: 0 0 0 1.5px var(--asking);
}

.rung {
  display: grid;
  grid-template-columns: var(--names) minmax(0, 1fr) var(--amounts);
  align-items: center;
  font-size: .84rem;
  line-height: 1.2rem;
}

.rung:hover { background: color-mix(in srgb, var(--foreground) 5%, transparent) }
.name { display: flex; min-width: 0; padding-inline-end: .3rem; white-space: nowrap }
.name :global(button) { flex: 0 1 auto; min-width: 0; overflow: hidden; text-overflow: ellipsis }
/* A name that's been lengthened to tell it from another mustn't be cut short. */
.whole { white-space: normal; overflow-wrap: anywhere }

.amount { font-weight: 600; font-variant-numeric: tabular-nums; text-align: end }
.track { display: flex; height: .62rem; transition: opacity .15s }
.track i { flex: none; transition: width .25s }
.track i:last-child { border-radius: 0 3px 3px 0 }

.out { color: var(--muted-foreground) }
.out .track { opacity: .3 }
.out .amount { font-weight: 400 }

.scale { position: absolute; inset: 14px var(--amounts) 0 var(--names); pointer-events: none }
.scale span { position: absolute; bottom: 0; translate: -50%; color: var(--muted-foreground); font-size: .72rem }
.asking-line { position: absolute; top: 0; bottom: 1.1rem; width: 2px; background: var(--asking); translate: -50% }

.thresholds { display: grid; grid-template-columns: repeat(auto-fit, minmax(9rem, 1fr)); gap: .5rem }

.threshold {
  display: block;
  height: auto;
  padding: .45rem .65rem;
  border: 1px solid var(--rule);
  border-radius: var(--radius);
  font-size: .86rem;
  font-weight: 400;
  text-align: start;
  white-space: normal;
  overflow-wrap: anywhere;
}

.threshold:hover { border-color: var(--asking) }

@media (width < 520px) {
  .ladder { --names: 5.2rem; --amounts: 4.4rem }
  .key { display: flex; flex-wrap: wrap }
  .caption { width: 100% }
  .thresholds { grid-template-columns: 1fr }
  .scale span:nth-child(even) { display: none }
}
