.attention { background: var(--card); border: 1px solid var(--border); border-radius: var(--radius-card) }

ul {
  display: grid;
  grid-template-columns: max-content fit-content(12rem) minmax(0, 1fr) max-content;
  max-height: 21rem;
  margin: 0;
  padding: 0;
  overflow-y: auto;
  list-style: none;
}

li {
  display: grid;
  grid-column: 1 / -1;
  grid-template-columns: subgrid;
  align-items: center;
  gap: 0.2rem 0.9rem;
  margin: 0;
  padding: 0.4rem 0.6rem 0.4rem 1rem;
}

li + li { border-top: 1px solid var(--border) }

.name { overflow: hidden; font-size: 0.9rem; font-weight: 600; text-overflow: ellipsis; white-space: nowrap }
.why { color: var(--muted-foreground); font-size: 0.875rem; overflow-wrap: anywhere }
em { color: var(--foreground); font-style: normal }

@media (width < 44rem) {
  ul { grid-template-columns: max-content minmax(0, 1fr) max-content; max-height: none }
  .why { grid-area: 2 / 1 / 3 / -1 }
}
