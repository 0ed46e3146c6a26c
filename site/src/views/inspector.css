.inspector { width: min(52rem, 100%); max-width: none }

.body { display: grid; grid-template-columns: minmax(0, 1fr); align-content: start; gap: 1.1rem }
.body[aria-busy="true"] { opacity: 0.5; transition: opacity 0.2s 0.3s }

/* The name reads as a heading until it's pointed at. */
header input { flex: 1; min-width: 0; margin-left: -0.6rem; font-size: 1.3rem; font-weight: 600 }
header input:not(:hover, :focus) { border-color: transparent; background: none; box-shadow: none }

.sample { display: flex; flex-wrap: wrap; align-items: center; gap: 0.1rem 0.75rem; margin-top: -0.5rem }
.sample label { margin: 0 }

.remark { display: flex; flex-wrap: wrap; align-items: baseline; gap: 0.3rem 0.6rem; margin: -0.5rem 0 0 }
.remark span { overflow-wrap: anywhere }

.pair { display: flex; flex-wrap: wrap; align-items: start; gap: 1.1rem }
.pair > :global(section) { flex: 1 1 20rem; min-width: 0 }

figure { flex: 0 1 20rem; margin: 0 auto; padding: 0.5rem; background: var(--background); border-radius: var(--radius-card) }
figcaption { color: var(--muted-foreground); font-size: 0.8rem; text-align: center }
