.inspector { width: min(46rem, 100%); max-width: none }

.body { display: grid; grid-template-columns: minmax(0, 1fr); align-content: start; gap: 1.1rem }
.body[aria-busy="true"] { opacity: 0.5; transition: opacity 0.2s 0.3s }

h2 { overflow-wrap: anywhere }

.remark { display: flex; flex-wrap: wrap; align-items: baseline; gap: 0.3rem 0.6rem; margin: -0.5rem 0 0 }
.remark span { overflow-wrap: anywhere }
