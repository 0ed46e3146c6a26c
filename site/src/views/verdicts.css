h3 { margin-bottom: 0.5rem }

.group {
  display: grid;
  grid-template-columns: 10rem minmax(0, 1fr) auto;
  align-items: center;
  gap: 0.3rem 0.75rem;
  min-height: 2.7rem;
  padding: 0.4rem 0.5rem;
  border-top: 1px solid var(--border);
}

.here { background: var(--selected) }
.title { display: flex; align-items: center; gap: 0.5rem; font-size: 0.9rem; overflow-wrap: anywhere }

ul { display: flex; flex-wrap: wrap; gap: 0.2rem 0.9rem; margin: 0; padding: 0; list-style: none }
li { display: flex; flex-wrap: wrap; align-items: center; gap: 0 0.3rem; margin: 0; font-size: 0.82rem }
li :global(svg) { color: var(--success-mark) }

.limit { font-family: var(--font-mono) }
.broken, .broken :global(svg) { color: var(--destructive) }
.breach { margin-left: 0.3rem; color: var(--muted-foreground); overflow-wrap: anywhere }

@media (width < 44rem) {
  .group { grid-template-columns: minmax(0, 1fr) auto }
  ul { grid-area: 2 / 1 / 3 / -1 }
}
