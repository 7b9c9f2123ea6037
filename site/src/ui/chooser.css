/* The form and the list each scroll by themselves, so no list can push "Set out" away. */
.with-list { display: flex; flex-direction: column; gap: 1rem; overflow: hidden }
.with-list form { flex: 0 1 auto; min-height: 0; margin: -0.25rem; padding: 0.25rem; overflow-y: auto }

@media (min-width: 760px), (orientation: landscape) and (min-width: 540px) {
  .with-list { flex-direction: row; gap: 1.5rem; width: 48rem }
  .with-list form { flex: 0 0 52% }
}

/* On a phone the form is drawn tighter, with the number and the buttons in one row at its foot. */
@media (max-width: 759px), (max-height: 600px) {
  dialog { padding: 0.75rem 1rem }
  form { display: flex; flex-flow: row wrap; align-content: start; align-items: end; gap: 0.4rem 0 }
  form > * { flex: 1 0 100%; margin: 0 }
  p { font-size: 0.85rem; line-height: 1.2 }
  fieldset { gap: 0.1rem }
  legend { margin: 0 }
  .river-number, footer { position: sticky; bottom: 0; order: 1; align-self: stretch; background: var(--page); box-shadow: 0 0.25rem var(--page) }
  .river-number { flex: 1 1 4rem; gap: 0; min-width: 0; white-space: nowrap }
  footer { flex: none; align-items: end; padding: 0 0 0 0.5rem; border: 0 }
  footer button { padding-inline: 0.6rem }
}
