.file { width: min(36rem, 100vw); max-width: 100vw }

.file-link {
  display: inline;
  width: auto;
  height: auto;
  min-height: 0;
  padding: 0;
  border-radius: 2px;
  color: inherit;
  font: inherit;
  text-align: start;
  white-space: inherit;
  overflow-wrap: anywhere;
}

.file-link:hover { background: none; text-decoration: underline; text-underline-offset: .2em }

.contents { display: grid; grid-template-columns: minmax(0, 1fr); gap: 1.1rem; overflow-wrap: anywhere }
header { display: flex; align-items: start; justify-content: space-between }
h2 { font-size: 1.6rem }
h3 { font-size: 1.1rem }
section { display: grid; gap: .55rem; padding-top: 1rem; border-top: 1px solid var(--rule) }

.looking { display: flex; flex-wrap: wrap; align-items: center; gap: .5rem 1rem }
.stopped { padding: .65rem .8rem; border-radius: var(--radius); background: color-mix(in srgb, var(--asking) 11%, transparent) }
.stopped b { color: var(--asking) }

.point { display: flex; flex-wrap: wrap; align-items: center; justify-content: space-between; gap: .25rem 1rem }

.restated, .viewings { outline: 0 }
.viewing { display: grid; grid-template-columns: min(8.5rem, 28%) 1fr; align-items: start; gap: .9rem; font-size: .92rem }
.thumbnail { overflow: hidden; border-radius: var(--radius) }
.reaction q { font-style: italic }
.held { margin-top: .2rem; color: var(--compromise) }
.held :global(svg) { margin-inline-end: .3rem }
