.reaches {
  display: grid;
  grid-template-columns: repeat(auto-fit, minmax(8.5rem, 1fr));
  gap: 0.6rem 1.25rem;
  margin: 0;
  padding: 0;
  list-style: none;
}

.reaches:empty { display: none }

li { --mark: var(--success-mark); display: grid; align-content: start; gap: 0.2rem; margin: 0 }
li.unreached { --mark: var(--warning-mark) }

.limit { display: flex; align-items: center; gap: 0.35rem; font: 0.82rem var(--font-mono) }
.limit :global(svg) { flex: none; color: var(--mark) }

.track { height: 0.3rem; overflow: hidden; background: var(--accent); border-radius: 1rem }
.fill { display: block; height: 100%; background: var(--mark); transition: width 0.3s }

small { color: var(--muted-foreground); font-size: 0.75rem; line-height: 1.3; overflow-wrap: anywhere }
.unreached small { color: var(--warning) }
