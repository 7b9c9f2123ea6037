/* Where room is short, the list gives way before the form does. */
.your-rivers { display: flex; flex: 1 1000 auto; flex-direction: column; min-width: 0; min-height: 6rem }
h3 { margin: 0; padding-bottom: 0.3rem; border-bottom: 1px solid var(--ink); font-size: 1.05rem }
ul { max-height: 26.5rem; margin: 0; padding: 0; overflow-y: auto; list-style: none }
li { margin: 0 }

.line {
  display: flex;
  flex-wrap: wrap;
  align-items: baseline;
  justify-content: space-between;
  gap: 0 0.5rem;
  width: 100%;
  padding: 0.4rem;
  line-height: 1.25;
  text-align: start;
  outline-offset: -2px;
  cursor: pointer;
}
.line:hover { background: var(--paper) }
.standing { flex-basis: 100%; color: var(--faded-ink); font-size: 0.88rem }
.here { color: var(--red-ink); font-style: italic }
