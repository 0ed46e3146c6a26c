.lanes { display: grid; grid-template-columns: repeat(auto-fit, minmax(min(28rem, 100%), 1fr)); gap: 0.75rem }
.lane, .general { display: flex; flex-direction: column; gap: 0.7rem }

header { display: flex; align-items: center; justify-content: space-between; gap: 0.75rem }
h3 { display: flex; align-items: center; gap: 0.55rem; overflow-wrap: anywhere }
p { flex: none; margin: 0; font-size: 0.85rem }

.tiles {
  display: grid;
  grid-template-columns: repeat(auto-fill, minmax(6.6rem, 1fr));
  align-content: start;
  gap: 0.5rem;
  margin: 0;
  padding: 0;
  list-style: none;
}

.tile {
  position: relative;
  display: grid;
  align-content: start;
  margin: 0;
  padding: 0.4rem 0.5rem;
  background: var(--background);
  border: 1px solid var(--border);
  border-radius: var(--radius);
}

.thumbnail { width: min(6.5rem, 100%); margin-inline: auto }
.file { padding: 0; border: 0; background: none; color: var(--primary-text); font-weight: 600 }
.name { overflow: hidden; font-size: 0.875rem; text-overflow: ellipsis; white-space: nowrap }
.tile:hover { border-color: var(--ring); background: var(--selected) }
.tile .badge { justify-self: start; margin-top: 0.2rem; font-size: 0.72rem }

/* The name is the button, and this stretches it over the whole tile. */
.name::after { content: ""; position: absolute; inset: 0 }

small { color: var(--muted-foreground); font-size: 0.72rem; overflow-wrap: anywhere }

.vacant {
  grid-column: 1 / -1;
  padding: 1.25rem;
  border: 1px dashed var(--warning-mark);
  border-radius: var(--radius);
  color: var(--warning);
  text-align: center;
}
