dl { display: block; margin: 0 }

dl div {
  display: grid;
  grid-template-columns: 14rem 1fr;
  gap: 0.1rem 1rem;
  padding: 0.4rem 0;
  border-top: 1px solid var(--border);
}

dt { color: var(--primary-text); font: 0.85rem/1.6 var(--font-mono); white-space: pre }
dd { margin: 0 }

@media (width < 44rem) {
  dl div { grid-template-columns: 1fr }
}
