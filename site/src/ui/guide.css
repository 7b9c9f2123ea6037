h2, p { margin: 0 }
.lesson { display: flex; align-items: center; gap: 0.9rem }
.large { display: flex; font-size: 2.3rem }

/* The button has the focus at first, which would otherwise scroll a tall guide to its end. */
.foot { position: sticky; bottom: -1.5rem; margin-block: -0.75rem -1.5rem; padding-block: 0.75rem 1.5rem; background: var(--page) }
