@import "stet/look";

@palette { color: #1d6670; gray: warm }

:root {
  --paper: #f3ead3;
  --page: #fbf6e7;
  --ink: #3b2e20;
  --faded-ink: #6b5a43;
  --red-ink: #a83820;
  --font-sans: "Iowan Old Style", "Palatino Linotype", Palatino, Georgia, "Times New Roman", serif;
  --font-heading: var(--font-sans);
  --font-size: 1rem;
  --radius: 4px;
}

main {
  display: grid;
  grid-template: minmax(0, 1fr) / minmax(0, 1fr) min(360px, 42%);
  height: 100dvh;
  background: var(--paper);
  color: var(--ink);
}

@media (max-width: 820px) and (orientation: portrait) {
  main { grid-template: 68% minmax(0, 1fr) / minmax(0, 1fr) }
}

dialog { border: 1px solid var(--ink); background: var(--page); color: var(--ink) }

.tools { position: absolute; bottom: 0.5rem; left: 0.5rem; display: flex; gap: 0.25rem }

/* This covers the zoom buttons too, which come from extra/zoomable. */
.stage > div > button {
  min-width: 2.25rem;
  min-height: 2.25rem;
  border: 1px solid var(--ink);
  background: var(--page);
  color: var(--ink);
  opacity: 1;
}
.stage > div > button:hover { background: var(--paper) }
.stage > div > button:is(:disabled, [aria-disabled="true"]) { border-color: #b5a88d; color: #b5a88d }
