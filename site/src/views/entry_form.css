.entry-form {
  width: min(36rem, 100vw - 1rem);
  max-width: none;
  padding: 1.1rem 1.1rem 0;
  background: var(--panel);
  scroll-padding-block: 2.5rem 5rem;
}

form { display: grid; grid-template-columns: minmax(0, 1fr); gap: .9rem; overflow-wrap: anywhere }

.details { display: grid; grid-template-columns: repeat(2, minmax(0, 1fr)); align-items: start; gap: .7rem }
.details :is(input, select) { width: 100%; min-width: 0 }
.position { grid-column: 1 / -1 }
.details p { margin-top: .25rem; font-size: .86rem; line-height: 1.3 }

/* Save stays in reach, however far down the form she is. */
.entry-form footer {
  position: sticky;
  bottom: 0;
  z-index: 1;
  margin: 0;
  padding: .7rem 0;
  border-top: 1px solid var(--rule);
  background: var(--panel);
}

/* On a phone, a toast would cover Save. */
.entry-form :global(.toasts) { --toasts-inset: auto 1rem 5.5rem auto }
