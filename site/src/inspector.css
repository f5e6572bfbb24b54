.inspector {
  display: grid;
  align-content: start;
  gap: 0.4rem;
  padding-top: 0.8rem;
  border-top: 1px solid #dcc9a4;
  font-size: 0.85rem;
  line-height: 1.3;
}

p { margin: 0 }
small { color: #5f4c66; font-style: italic; font-weight: 400 }
ul { display: grid; gap: 0.3rem; margin: 0; padding: 0; list-style: none }
li { display: flex; align-items: center; gap: 0.6rem; margin: 0 }

/* These match the colors of the arrows on the floor. */
.watching, .audience { padding-left: 0.5rem; border-left: 4px solid var(--watching) }
.audience { border-color: var(--audience) }

.seen {
  --icon-size: 1.9rem;
  display: flex;
  flex: none;
  padding: 0.2rem;
  border-radius: 0.5rem;
  background: #f2e7d0;
}

.legend { gap: 0.5rem }
.legend li > * { flex: none; width: 2.5rem }
.legend path { fill: none; stroke: #85705f; stroke-width: 2.5; stroke-linecap: round; stroke-linejoin: round }

.thought {
  --icon-size: 100%;
  padding: 0.2rem;
  border: 1.5px solid #2f7fd1;
  border-radius: 0.8rem;
  background: white;
}

.aside { color: #5f4c66; font-style: italic }

/* This ends the page here. If it shrank at a first tap, the hall could slide before the second. */
@media (max-width: 66rem), (orientation: portrait) {
  .inspector { min-height: 19rem }
}
