.verdict {
  display: flex;
  align-items: center;
  gap: 0.5rem 1.1rem;
  min-height: 7.25rem;
  padding: 0.4rem 1.1rem;
  border-top: 1px solid #dcc9a4;
  background: #fbe3e0;
  animation: appear 0.5s;
}

.verdict.won { background: #e0effe }
.portrait { flex: none; height: 6.3rem }
.words { container-type: inline-size; flex: 1 1 13rem; display: grid; gap: 0.15rem }
.words > * { margin: 0 }
h3 { display: flex; flex-wrap: wrap; align-items: center; gap: 0 0.25em; font-size: 1.45rem; line-height: 1.15 }
.reward { display: flex }
.quote { font: italic 1.05rem / 1.25 var(--font-heading) }
.result { font-size: 0.875rem }
.choices { display: flex; flex-wrap: wrap; justify-content: end; gap: 0.4rem }

/* Where the mark or the hints need another line, the other lines make room for it. */
@container (max-width: 23rem) {
  h3 { font-size: 1.25rem }
  .reward { font-size: 1rem }
  .quote, .result { line-height: 1.15 }
}

@keyframes appear {
  from { opacity: 0 }
}

@media (max-width: 44rem) {
  .verdict { flex-wrap: wrap; justify-content: center; padding-block: 0.75rem }
  .choices { flex-basis: 100%; justify-content: center }
}

@media (max-width: 66rem) and (max-height: 30rem) and (orientation: landscape) {
  .verdict { flex-flow: column; justify-content: center; padding: 0.4rem; border: none; text-align: center }
  .portrait { height: min(6.3rem, 20svh) }
  .words, .choices { flex: none }
  .words { align-self: stretch }
  h3, .choices { justify-content: center }
}
