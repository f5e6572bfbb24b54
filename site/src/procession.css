.wall {
  container-type: inline-size;
  display: grid;
  justify-items: center;
  padding-top: 0.6rem;
  background:
    repeating-linear-gradient(90deg, #ffffff0a 0 1rem, transparent 1rem 2rem),
    oklch(0.42 0.09 var(--hue));
  color: #fdf3d8;
}

.arcade {
  position: relative;
  display: grid;
  grid-template-columns: repeat(var(--bays), 1fr);
  align-items: end;
  width: min(100% - 1rem, var(--bays) * 5rem);
  height: 4.25rem;
}

.window, .door {
  position: relative;
  justify-self: center;
  width: min(78%, 3.2rem);
  height: 90%;
  border: 2px solid #d9b65e;
  border-bottom: none;
  border-radius: 2rem 2rem 0 0;
}

.window {
  background:
    radial-gradient(circle at 30% 28%, white 0.7px, transparent 1.4px),
    radial-gradient(circle at 72% 48%, #fffa 0.7px, transparent 1.4px),
    linear-gradient(#171542, #3d3f8f);
  transition: opacity 0.6s;
}

.window.passed { opacity: 0.35 }

.window.par::after {
  content: "par";
  position: absolute;
  inset: auto 0 0.15rem;
  color: var(--gold);
  font: italic 0.85rem var(--font-heading);
  text-align: center;
}

.door {
  width: min(96%, 4rem);
  height: 100%;
  background: linear-gradient(90deg, #8a5230 48%, #3f2414 48% 52%, #8a5230 52%);
}

.door.open { background: #ffe9a8; box-shadow: 0 0 1.5rem #ffe08a }

.walker {
  position: absolute;
  bottom: 0;
  left: calc((var(--reached) + 0.5) / var(--bays) * 100%);
  height: 100%;
  translate: -50%;
  transition: left 0.9s ease-in-out;
}

/* On a phone this shrinks a little, so that a count of hints needs no second line. */
.countdown {
  display: flex;
  justify-content: center;
  gap: min(1.25rem, 2.5cqw);
  width: 100%;
  margin: 0;
  padding: 0.2rem 0.5rem;
  border-top: 2px solid #d9b65e;
  background: oklch(0.28 0.06 var(--hue));
  font-size: clamp(0.75rem, 3.5cqw, 0.875rem);
}

.countdown.urgent { background: #9c1f35 }

@media (max-width: 66rem), (max-height: 46rem), (orientation: portrait) {
  .wall { padding-top: 0.4rem }
  .arcade { height: 2.9rem }
}

@media (max-width: 66rem) and (max-height: 30rem) and (orientation: landscape) {
  .arcade { height: 2rem }
}
