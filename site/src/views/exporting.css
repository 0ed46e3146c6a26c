ul { display: grid; gap: 0.4rem; margin: 0; padding: 0; list-style: none }
ul:empty { display: none }
li { display: flex; align-items: baseline; gap: 0.6rem; margin: 0 }

.contents { max-height: 14rem; overflow-y: auto; font: 0.85rem/1.6 var(--font-mono) }

.warnings { padding: 0.8rem 1rem; background: var(--warning-soft); border-radius: var(--radius) }
.warnings :global(svg) { flex: none; align-self: center; color: var(--warning) }
