.notebook {
  display: flex;
  flex-direction: column;
  gap: 1.1rem;
  padding: 1.3rem 1.4rem;
  overflow-y: auto;
  background: var(--page);
  box-shadow: 0 0 18px rgb(59 46 32 / 0.3);
  z-index: 1;
}

h1 {
  display: flex;
  justify-content: space-between;
  margin: 0;
  font-size: 1.7rem;
  font-style: italic;
  font-weight: 500;
  letter-spacing: 0;
}
h1 .thing { display: block; rotate: 14deg }
.story { margin: 0.4rem 0 0; line-height: 1.4; color: var(--faded-ink) }

.reaches { display: grid; grid-template-columns: repeat(3, 1fr); gap: 3px; margin-top: 0.8rem }
.reaches button { display: grid; gap: 0; padding: 0.35rem 0; background: #dce4d6; line-height: 1.2; text-align: center }
.reaches button:hover { background: #ccdacd }
.reaches button.done { background: var(--paper); color: var(--faded-ink) }

.hooks { display: flex; align-items: center; gap: 0.3rem; margin: 0.7rem 0 0; font-weight: 700 }
.hook { flex: none; width: 1.4em; height: 1.4em; fill: none; stroke-width: 3; stroke-linecap: round; stroke-linejoin: round }

.ending {
  display: grid;
  grid-template-columns: auto 1fr;
  align-items: center;
  gap: 0.7rem;
  margin-top: 0.7rem;
  padding: 0.8rem;
  border: 3px double var(--red-ink);
}
.ending .thing { width: 3.2rem }
.ending p { display: grid; margin: 0; line-height: 1.3 }
.ending b { color: var(--red-ink); font-size: 1.15rem }
.ending .row { grid-column: 1 / -1; --gap: 0.4rem }
.ending button { flex: 1 }

h2 {
  display: flex;
  justify-content: space-between;
  margin: 0 0 0.35rem;
  padding-bottom: 0.3rem;
  border-bottom: 1px solid var(--ink);
  font-size: 1.05rem;
}
h2 span { font-weight: 400 }
ol { margin: 0; padding: 0; list-style: none }
li { margin: 0 }

.entry {
  display: flex;
  align-items: center;
  justify-content: start;
  gap: 0.65rem;
  width: 100%;
  padding: 0.22rem 0.2rem;
  border-radius: 4px;
  text-align: start;
  cursor: pointer;
}
.entry:hover { background: var(--paper) }

.portrait {
  display: grid;
  flex: none;
  place-items: center;
  width: 2.7rem;
  height: 2.7rem;
  border-radius: 50%;
  font-size: 1.3rem;
}
.thing { width: 2rem; stroke: var(--ink); stroke-width: 1.2; stroke-linejoin: round; stroke-linecap: round }
.lines { display: grid; flex: 1; line-height: 1.25 }
.heading { display: flex; align-items: baseline; justify-content: space-between }
.traits, .bearings, .verdict { color: var(--faded-ink); font-size: 0.78rem }
.ruled-out b { font-weight: 400; text-decoration: line-through var(--red-ink) }
.clue { color: var(--red-ink); font-size: 0.92rem }

/* These are the same height, so a double click can't land on the next eddy's button. */
.cast, .empty-cast { display: flex; align-items: center; gap: 0.3rem; height: 2rem; min-height: 0; margin: 0 0 0.35rem 3.55rem; font-size: 0.92rem }
.cast { padding: 0 0.7rem 0 0.45rem; border: 1px solid var(--ink); background: #dce4d6; color: var(--ink) }
.cast:hover { background: #ccdacd }
.empty-cast { color: var(--faded-ink) }

.tag {
  display: grid;
  flex: none;
  place-items: center;
  width: 1.4rem;
  height: 1.4rem;
  border-radius: 50%;
  background: var(--red-ink);
  color: var(--page);
  font-size: 0.78rem;
  font-weight: 700;
}

.advice {
  display: flex;
  align-items: center;
  gap: 0.75rem;
  margin: 0.5rem 0 0;
  color: var(--faded-ink);
  font-style: italic;
  line-height: 1.3;
}
.sketch { flex: none; width: 3.2rem }
.sketch .pool { fill: #14505f }
.sketch .eye { fill: #fbd66e }
.sketch path { fill: none; stroke: #bfe6e2; stroke-width: 1.2; stroke-linecap: round }

footer { display: flex; justify-content: space-between; margin-top: auto; color: var(--faded-ink) }
