section { --gap: 0.5rem }
header { display: flex; flex-wrap: wrap; align-items: center; gap: 0.5rem }
h3 { margin-right: auto }

.note { margin: 0; color: var(--muted-foreground); font-size: 0.875rem }
.note.warning { color: var(--warning) }
.note.success { color: var(--success) }

.listing {
  --code-max-height: 15rem;
  overflow: hidden;
  border: 1px solid var(--border);
  border-radius: var(--radius);
}
