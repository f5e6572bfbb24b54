.directory { width: min(52rem, 100% - 1.5rem); max-width: none; background: var(--parchment) }
header { display: flex; align-items: center; gap: 1rem }
h2 { flex: 1; margin: 0; font-size: 1.6rem }
.total { margin: 0 }

/* Only the panel scrolls, and the top is fixed, so the tabs stay in view and in place. */
.directory[open] { display: flex; flex-direction: column; gap: 0.6rem; margin-top: 1rem; max-height: calc(100dvh - 2rem) }
.directory > :global(*) { flex: none; margin: 0 }
.directory > .wing { flex: auto; min-height: 0; margin: -0.25rem; padding: 0.25rem; overflow-y: auto }

.rooms {
  display: grid;
  grid-template-columns: repeat(auto-fill, minmax(min(10.5rem, 45%), 1fr));
  gap: 0.6rem;
}

.room {
  display: grid;
  justify-items: center;
  align-content: start;
  gap: 0.25rem;
  padding: 0.7rem 0.4rem;
  border: 2px solid transparent;
  border-radius: 0.7rem;
  background: #f4ead4;
  text-align: center;
  white-space: normal;
}

.room:hover { background: #f9e6b0 }
.room[aria-current="true"] { border-color: var(--ink) }
strong { font: 700 0.95rem / 1.15 var(--font-heading) }

.sketch { width: 100%; height: 3rem }
.sketch circle { fill: #dccdb0 }
.sketch [data-style="noble"] { fill: var(--noble) }
.sketch [data-style="military"] { fill: var(--military) }
.sketch [data-style="dandy"] { fill: var(--dandy) }
