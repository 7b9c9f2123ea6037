@import "stet/look";

@palette { color: #1d6670; gray: warm }

:root {
  --paper: #f3ead3;
  --page: #fbf6e7;
  --ink: #3b2e20;
  --faded-ink: #6b5a43;
  --red-ink: #a83820;
  --font-sans: "Iowan Old Style", "Palatino Linotype", Palatino, Georgia, "Times New Roman", serif;
  --font-heading: var(--font-sans);
  --font-size: 1rem;
  --radius: 4px;
}

main {
  display: grid;
  grid-template: minmax(0, 1fr) / minmax(0, 1fr) min(360px, 42%);
  height: 100dvh;
  background: var(--paper);
  color: var(--ink);
}

@media (max-width: 820px) and (orientation: portrait) {
  main { grid-template: 68% minmax(0, 1fr) / minmax(0, 1fr) }
}

dialog { border: 1px solid var(--ink); background: var(--page); color: var(--ink) }

/* Where one row is too short, the zoom buttons move up above the rest. The map works between them. */
.toolbar {
  position: absolute;
  inset: auto 0.5rem 0.5rem;
  display: flex;
  flex-wrap: wrap-reverse;
  gap: 0.25rem 1px;
  pointer-events: none;
}
.toolbar > div { display: flex; flex-wrap: wrap-reverse; gap: 0.25rem; pointer-events: auto }
.toolbar > .zoomable-buttons { position: static; margin-inline-start: auto }

/* This covers the zoom buttons too, which come from extra/zoomable. */
.toolbar button {
  min-width: max(2.25rem, 36px);
  min-height: max(2.25rem, 36px);
  border: 1px solid var(--ink);
  background: var(--page);
  color: var(--ink);
  opacity: 1;
}
.toolbar button:hover { background: var(--paper) }
.toolbar button:is(:disabled, [aria-disabled="true"]) { border-color: #b5a88d; color: #b5a88d }
