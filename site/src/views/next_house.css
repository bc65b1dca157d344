.chooser { width: 46rem; max-width: calc(100vw - 1.5rem) }
.listings { display: grid; grid-template-columns: repeat(auto-fill, minmax(min(12rem, 45%), 1fr)); gap: .75rem; margin-top: 1rem }

.listing {
  display: flex;
  flex-direction: column;
  align-items: stretch;
  justify-content: start;
  gap: 0;
  height: auto;
  padding: 0 0 .6rem;
  overflow: hidden;
  border: 1px solid var(--rule);
  border-radius: var(--radius);
  text-align: start;
  white-space: normal;
}

.listing:hover { border-color: var(--primary) }
.listing b { padding: .5rem .7rem 0 }
.listing small { padding: 0 .7rem; color: var(--muted-foreground) }
.blank { align-items: center; justify-content: center; min-height: 7rem; border-style: dashed }
