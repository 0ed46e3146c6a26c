.suggestion {
  display: grid;
  grid-template-columns: minmax(0, 1fr);
  gap: 0.7rem;
  padding: 0.9rem;
  background: var(--warning-soft);
  border: 1px solid color-mix(in srgb, var(--warning-mark) 45%, transparent);
  border-radius: var(--radius-card);
}

header { display: flex; align-items: start; justify-content: space-between; gap: 1rem }
header button { flex: none }
h3 { overflow-wrap: anywhere }
p { margin: 0.15rem 0 0; color: var(--muted-foreground); font-size: 0.875rem }

.or { margin: -0.6rem 0; text-align: center }

.change {
  display: grid;
  grid-template-columns: max-content fit-content(calc(50% - 4rem)) max-content minmax(0, 1fr);
  gap: 0.2rem 1.1rem;
  max-height: 15rem;
  margin: 0;
  padding: 0.6rem 0.8rem;
  overflow: auto;
  background: var(--card);
  border-radius: var(--radius);
  font: 0.85rem/1.6 var(--font-mono);
  overflow-wrap: anywhere;
}

li { display: grid; grid-column: 1 / -1; grid-template-columns: subgrid; align-items: center; margin: 0 }
li :global(svg), small, .more { color: var(--muted-foreground); font-family: var(--font-sans) }
.more { display: block }
:is(.before, .after):empty::before { content: "nothing"; color: var(--muted-foreground); font-style: italic }

del, ins { padding: 0 0.15rem; border-radius: 0.2rem; text-decoration: none }
del { background: var(--destructive-soft); color: var(--destructive) }
ins { background: var(--success-soft); color: var(--success); font-weight: 600 }
