.lane, .general {
  display: grid;
  gap: 0.75rem 1.25rem;
  padding: 1rem;
  background: var(--card);
  border: 1px solid var(--border);
  border-radius: var(--radius-card);
}

.lane { grid-template-columns: 15rem 1fr }

header { display: grid; align-content: start; gap: 0.4rem; min-width: 0 }
h3 { display: flex; align-items: center; gap: 0.55rem; overflow-wrap: anywhere }
p { margin: 0; font-size: 0.85rem }

.tiles {
  display: grid;
  grid-template-columns: repeat(auto-fill, minmax(8.5rem, 1fr));
  align-content: start;
  gap: 0.6rem;
  margin: 0;
  padding: 0;
  list-style: none;
}

.tile {
  position: relative;
  display: grid;
  align-content: start;
  margin: 0;
  padding: 0.5rem 0.65rem;
  background: var(--background);
  border: 1px solid var(--border);
  border-radius: var(--radius);
}

.thumbnail { width: 6.5rem; margin-inline: auto }
.file { padding: 0; border: 0; background: none; color: var(--primary-text); font-weight: 600 }
.name { overflow: hidden; font-size: 0.875rem; text-overflow: ellipsis; white-space: nowrap }
.tile:hover { border-color: var(--ring); background: var(--selected) }
.tile .badge { position: absolute; top: 0.4rem; right: 0.4rem }

/* The name is the button, and this stretches it over the whole tile. */
.name::after { content: ""; position: absolute; inset: 0 }

small { color: var(--muted-foreground); font-size: 0.75rem; overflow-wrap: anywhere }

.vacant {
  grid-column: 1 / -1;
  padding: 1.25rem;
  border: 1px dashed var(--warning-mark);
  border-radius: var(--radius);
  color: var(--warning);
  text-align: center;
}

@media (width < 44rem) {
  .lane { grid-template-columns: 1fr }
}
