/* Only the middle scrolls, so that the buttons stay in view. */
.answering[open], form { display: flex; flex-direction: column }
form { min-height: 0 }

/* The padding leaves room for a tick box's focus ring. */
.scrolled { display: grid; grid-template-columns: minmax(0, 1fr); gap: 1.1rem; margin: -0.25rem; padding: 0.25rem; overflow-y: auto }
.scrolled > p { margin: 0 }

.working { display: flex; align-items: center; gap: 0.6rem }

.findings { display: grid; grid-template-columns: minmax(0, 1fr); gap: 1.1rem; overflow-wrap: anywhere }

header { display: flex; flex-wrap: wrap; align-items: center; justify-content: space-between; gap: 0.5rem }
section p { margin: 0.1rem 0 0; font-size: 0.875rem }
ul { display: grid; gap: 0.4rem; margin: 0.5rem 0 0; padding: 0; list-style: none }
li { margin: 0 }
label { display: flex; align-items: center; gap: 0.5rem; margin: 0 }
label input { flex: none }

.names { display: flex; flex-wrap: wrap }
.names li { padding: 0.1rem 0.5rem; border: 1px solid var(--border); border-radius: var(--radius) }
.reason + .reason { margin-top: 0.8rem }
.reason code { padding: 0; border: 0; background: none }

.disagreements li {
  display: grid;
  grid-template-columns: 9rem repeat(2, minmax(0, 1fr));
  align-items: start;
  gap: 0.3rem 0.8rem;
  padding: 0.6rem 0.8rem;
  background: var(--warning-soft);
  border-radius: var(--radius);
}

.place { display: grid }
small, em { color: var(--muted-foreground); font-family: var(--font-sans) }
samp { font: 0.85rem/1.6 var(--font-mono); white-space: pre-wrap }
mark { padding: 0 0.15rem; border-radius: 0.2rem; background: var(--card); color: var(--destructive); font-weight: 700 }

@media (width < 44rem) {
  .disagreements li { grid-template-columns: minmax(0, 1fr) }
}
