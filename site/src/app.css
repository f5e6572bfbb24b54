.palace {
  display: grid;
  grid-template: auto minmax(0, 1fr) / minmax(0, 1fr);
  height: 100dvh;
  min-height: 36rem;
  max-width: 100rem;
  margin: auto;
  padding: 0 1rem 1rem;
  background: var(--night);
  color: var(--ink);
}

header {
  display: flex;
  flex-wrap: wrap;
  justify-content: end;
  align-items: center;
  gap: 0.2rem;
  min-height: 3.5rem;
}

header button { background: none; color: #eadffb }
header button:hover { background: #ffffff22; color: white }

h1 { flex: 1; margin: 0; color: var(--gold); font-size: 1.6rem; font-weight: 600; line-height: 1.1 }
h1 i { color: #cfc0ee; font-size: 0.75em; font-weight: 400 }

main {
  display: grid;
  grid-template:
    "stage introduction" minmax(0, auto)
    "stage notes" minmax(var(--notes-height, 0), 1fr) / minmax(0, 1fr) var(--notes-width, 20rem);
  border-radius: 1rem;
  background: var(--parchment);
  overflow: clip;
}

/* A mouse can't scroll to an explanation without leaving its seat, so if the column beside the
   stage is short of room, it's the introduction that gives way. */
main.explaining { --notes-height: min-content }

main.arrivals {
  display: flex;
  flex-direction: column;
  justify-content: center;
  align-items: center;
  gap: 0.5rem;
  min-height: calc(100dvh - 4.5rem);
}

/* Most parties are ready before this has had time to show. */
.arrivals > * { margin: 0; animation: appear 0.5s ease-in }

@keyframes appear {
  from { opacity: 0 }
}

.stage {
  grid-area: stage;
  display: grid;
  grid-template: auto minmax(0, 1fr) auto / minmax(0, 1fr);
  border-right: 1px solid #dcc9a4;
}

.introduction {
  grid-area: introduction;
  display: grid;
  gap: 0.5rem;
  padding: 1rem 1.1rem 0;
  overflow-y: auto;
}

.introduction > * { margin: 0 }
h2 { font-size: 1.5rem; line-height: 1.1 }
.story { font: italic 1rem / 1.3 var(--font-heading); color: #5f4c66 }

.tip {
  padding: 0.5rem 0.7rem;
  border-radius: 0.5rem;
  background: #f8e9bd;
  font-size: 0.875rem;
  line-height: 1.35;
}

aside {
  grid-area: notes;
  display: grid;
  align-content: start;
  gap: 0.9rem;
  padding: 0.9rem 1.1rem;
  overflow-y: auto;
}

aside :global(h3) { margin: 0; font-size: 1.05rem }

/* In a short window the hall has width to spare, and a wider column needs fewer lines. */
@media (min-width: 76rem) and (max-height: 46rem) {
  main { --notes-width: 27rem }
  .introduction { gap: 0.35rem; padding-top: 0.7rem }
  aside { gap: 0.5rem; padding-block: 0.6rem }
}

@media (max-width: 66rem), (orientation: portrait) {
  .palace { height: auto; min-height: 0; padding: 0 }
  header { padding: 0 0.5rem 0 0.9rem }
  h1 { font-size: 1.15rem }
  main { grid-template: "introduction" "stage" "notes" / minmax(0, 1fr); border-radius: 0 }
  aside { grid-template-columns: repeat(auto-fit, minmax(17rem, 1fr)); align-items: start; gap: 0.9rem 2rem }
  .stage { border: none }
  .introduction { gap: 0.35rem; padding: 0.75rem 0.9rem }
  h2 { font-size: 1.25rem }
}

/* A touch screen's buttons are larger, and would leave the title a word to each line. */
@media (max-width: 28rem) {
  header { gap: 0; padding-right: 0.25rem }
  header button { min-width: 2.75rem; padding-inline: 0.35rem; font-size: 0.875rem }
}

@media (max-width: 22.4rem) {
  h1 { flex-basis: 100%; padding-top: 0.6rem }
}

/* On a phone on its side, the stage fills the first screen, with the tray beside the hall. */
@media (max-width: 66rem) and (max-height: 30rem) and (orientation: landscape) {
  .palace { --header-height: 2.75rem }
  header { min-height: var(--header-height) }
  main { grid-template-areas: "stage" "introduction" "notes" }

  .stage {
    grid-template: auto minmax(0, 1fr) / minmax(0, 1fr) min(20rem, 44%);
    height: calc(100svh - var(--header-height));
  }
}
