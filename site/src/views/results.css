main, .results { display: flex; flex-direction: column; gap: 0.75rem; min-width: 0 }
main { padding: 1rem 1.25rem 2rem }

/* The delays keep a quick check from making the board flicker. */
.behind { opacity: 0.45; transition: opacity 0.2s 0.3s }

.notice {
  position: fixed;
  inset: auto auto 1.5rem 50%;
  z-index: 1;
  display: flex;
  align-items: center;
  gap: 0.6rem;
  width: max-content;
  max-width: 90vw;
  padding: 0.5rem 1rem;
  background: var(--foreground);
  color: var(--card);
  border-radius: 2rem;
  translate: -50%;
  animation: appear 0.2s 0.3s backwards;
}

.notice:has(button) { flex-wrap: wrap; justify-content: center }
.notice strong { overflow-wrap: anywhere }

@keyframes appear {
  from { opacity: 0 }
}

.empty { margin-block: auto }
.to-description { display: none; font-size: 0.875rem }

@media (width < 62rem) {
  main { padding-inline: 0.75rem }
  .to-description { display: block }
}
