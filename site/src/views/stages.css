.stages {
  display: flex;
  margin: 0;
  padding: 0;
  list-style: none;
  background: var(--card);
  border: 1px solid var(--border);
  border-radius: var(--radius-card);
  overflow: hidden;
}

li {
  position: relative;
  flex: 1 1 auto;
  margin: 0;
  padding: 0.7rem 1rem 0.6rem 1.9rem;
}

li:first-child { padding-left: 1.1rem }

/* The corner of a tilted square makes an arrow to the next stage. */
li:not(:last-child)::after {
  content: "";
  position: absolute;
  top: 50%;
  right: -0.5rem;
  width: 4rem;
  height: 4rem;
  border: solid var(--border);
  border-width: 1px 2px 0 0;
  border-top-width: 2px;
  transform: translate(0.9rem, -50%) scaleX(0.3) rotate(45deg);
}

li:last-child strong { color: var(--primary-text) }

.stage-name {
  display: flex;
  align-items: center;
  gap: 0.4rem;
  color: var(--primary-text);
  font-size: 0.75rem;
  font-weight: 600;
  letter-spacing: 0.06em;
  text-transform: uppercase;
}

p { margin: 0; color: var(--muted-foreground); font-size: 0.85rem }
strong { color: var(--foreground); font: 600 1.6rem/1.3 var(--font-heading) }

@media (width < 44rem) {
  .stages { flex-wrap: wrap }
  li, li:first-child { flex-basis: 45%; padding: 0.5rem 1rem }
  li:not(:last-child)::after { content: none }
}
