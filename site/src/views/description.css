aside {
  display: flex;
  flex-direction: column;
  gap: 1rem;
  min-width: 0;
  padding: 1rem 1.25rem 2rem;
  background: var(--card);
  border-right: 1px solid var(--border);
}

header, footer, .heading { display: flex; align-items: center; justify-content: space-between; gap: 0.4rem }

h3 { font: 600 0.95rem var(--font-sans); letter-spacing: 0 }
h3 small { margin-left: 0.4rem; color: var(--muted-foreground); font-size: 0.8rem; font-weight: 400 }

.naming { display: grid; grid-template-columns: 1fr 5.5rem; gap: 0.5rem }
.naming input { width: 100%; min-width: 0 }
.part, .subtask, .rules { display: grid; grid-template-columns: minmax(0, 1fr); gap: 0.4rem }
.subtask { flex: 1; min-width: 0; padding-block: 0.3rem }

/* The look makes every textarea three lines tall at least, which would overflow a shorter field. */
.rules { --code-min-height: 0px }
.rules :global(textarea) { min-height: 0 }
.rules.layout { --code-min-height: 56px } /* Its placeholder has two lines. */

.heading > input { flex: 1; min-width: 0 }
.points { flex: none; width: 5.3rem }
.points input { width: 100%; min-width: 0; text-align: right }

.hint { margin: -0.5rem 0 0; color: var(--muted-foreground); font-size: 0.85rem }
.mistake { margin: 0; color: var(--destructive); font-size: 0.85rem; overflow-wrap: anywhere }
.total { color: var(--muted-foreground); font-size: 0.85rem }
.total.warning { color: var(--warning) }
