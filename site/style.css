@import "stet/look";

@palette { color: #0f766e; gray: warm }

:root {
  --font-size: 15px;
  --font-heading: "Iowan Old Style", Charter, Georgia, "Liberation Serif", serif;
  --radius: 0.5rem;
  --radius-card: 0.75rem;
}

:root:has(:modal) { overflow: hidden }

body { background: var(--sidebar) }
h2 { font-size: 1.3rem }
h3 { font-size: 1.1rem }
h1, h2, h3 { margin: 0 }

.app {
  display: grid;
  grid-template: auto minmax(0, 1fr) / 24rem minmax(0, 1fr);
  min-height: 100dvh;
}

.top {
  grid-column: 1 / -1;
  display: flex;
  flex-wrap: wrap;
  align-items: center;
  gap: 0.5rem 0.75rem;
  padding: 0.6rem 1.25rem;
  background: var(--card);
  border-bottom: 1px solid var(--border);
}

.top h1 { display: flex; align-items: center; gap: 0.4rem; font-size: 1.6rem }
.top h1 svg { color: var(--primary-text) }
.top p { margin: 0 }

.panel {
  padding: 0.9rem 1rem;
  background: var(--card);
  border: 1px solid var(--border);
  border-radius: var(--radius-card);
}

dialog.roomy { width: min(48rem, 100% - 1.5rem); max-width: none }
/* A toast that stays would otherwise cover a tall dialog's buttons. */
dialog.roomy .toasts { --toasts-inset: 1rem 1rem auto auto }
.dialog-top { display: flex; align-items: center; justify-content: space-between; gap: 0.75rem }

textarea.data { width: 100%; height: 16rem; field-sizing: fixed; font: 0.85rem/1.5 var(--font-mono) }

@media screen and (width >= 62rem) {
  .app { height: 100dvh }
  .app > aside, main { position: relative; overflow-y: auto }
}

@media (width < 62rem) {
  .app { grid-template: auto auto 1fr / minmax(0, 1fr) }
  .app > aside { order: 1 }
  .top p { display: none }
}

/* The header's buttons fit one row of a phone without their pictures. */
@media (width < 30rem) {
  .top { padding-inline: 0.75rem }
  .top > .row > button:not(.ghost) svg { display: none }
}

/* A subtask's number has the same color wherever it's shown. */
.numeral {
  display: inline-grid;
  flex: none;
  place-items: center;
  min-width: 1.6rem;
  height: 1.6rem;
  border-radius: 1rem;
  font: 700 0.85rem var(--font-sans);
}

.numeral.hue-1 { background: var(--tint-1); color: var(--ink-1) }
.numeral.hue-2 { background: var(--tint-2); color: var(--ink-2) }
.numeral.hue-3 { background: var(--tint-3); color: var(--ink-3) }
.numeral.hue-4 { background: var(--tint-4); color: var(--ink-4) }
.numeral.hue-5 { background: var(--tint-5); color: var(--ink-5) }
.numeral.hue-6 { background: var(--tint-6); color: var(--ink-6) }
.numeral.samples { background: var(--muted); color: var(--foreground) }
