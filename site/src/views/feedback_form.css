.feedback { height: auto; min-height: 0; padding: 0; font-size: .82rem; font-weight: 400; text-align: start; white-space: normal }
.segmented { display: flex; width: 100% }
.segmented button { flex: 1; padding-inline: .4rem }
.reasons label { align-items: center }
.reasons input { margin-block: 0 }
.reasons { display: grid; grid-template-columns: 1fr 1fr; gap: .5rem }
