.house { padding: 0; overflow-x: hidden }
.fields { display: grid; gap: 1rem; padding: 1rem }
.pair { display: grid; grid-template-columns: 6fr 5fr; gap: .5rem }
.pair select { width: 100%; min-width: 0 }

fieldset { display: block; min-width: 0; margin: 0; padding: 0; border: 0 }
legend { margin-bottom: .4rem; padding: 0; font-size: inherit; font-weight: 500 }

.segmented { display: flex; width: 100% }
.segmented button { flex: 1; min-width: 0; padding-inline: 0 }

.features { display: grid; grid-template-columns: auto auto; gap: .5rem }
.features label { gap: .4rem; font-size: .86rem; font-weight: 400 }
