.stage { position: relative; overflow: hidden; user-select: none }

canvas { position: absolute; inset: 0; width: 100%; height: 100%; touch-action: none; cursor: grab }
canvas.over-glass { cursor: crosshair }
canvas:focus-visible { outline-offset: -3px }

.message {
  position: absolute;
  inset: 0.9rem 0.6rem auto;
  width: fit-content;
  max-width: min(48rem, 100% - 1.2rem);
  margin: 0 auto;
  padding: 0.5rem 1.1rem;
  border: 1px solid var(--ink);
  border-radius: 3px;
  background: var(--page);
  box-shadow: 0 2px 8px rgb(59 46 32 / 0.25);
  line-height: 1.3;
  text-align: center;
  text-wrap: balance;
  pointer-events: none;
}

@media (max-width: 820px), (max-height: 520px) {
  .message { top: 0.4rem; padding: 0.3rem 0.6rem; font-size: 0.88rem }
}
