.tray {
  display: grid;
  grid-template: "bag remarks" 1fr "bag controls" auto / auto minmax(0, 1fr);
  align-items: center;
  gap: 0.2rem 1.1rem;
  min-height: 7.25rem;
  padding: 0.5rem 1rem;
  background: var(--parchment);
  border-top: 1px solid #dcc9a4;
}

.bag {
  grid-area: bag;
  position: relative;
  display: flex;
  justify-content: center;
  gap: 0.35rem;
  min-width: 7.5rem;
  max-width: 100%;
  padding: 0.5rem;
  border-radius: 0.9rem;
  background: #7a4630;
  outline: 1.5px dashed #dba878;
  outline-offset: -0.25rem;
}

.handle {
  position: absolute;
  bottom: 100%;
  left: 50%;
  translate: -50% 1px;
  padding: 0.1rem 0.9rem 0;
  border-radius: 0.7rem 0.7rem 0 0;
  background: #7a4630;
  color: #fbe9cf;
  font: italic 0.85rem var(--font-heading);
  white-space: nowrap;
}

.pocket {
  --icon-size: min(3.3rem, 13vw);
  position: relative;
  display: grid;
  justify-items: center;
  align-content: start;
  flex: 0 1 auto;
  width: 4.4rem;
  min-width: 0;
  height: 4.7rem;
  padding: 0.15rem 0;
  border-radius: 0.55rem;
  background: #fbf1dc;
  font-size: 0.72rem;
  line-height: 1;
  text-align: center;
  white-space: normal;
  transition: translate 0.15s, background 0.15s;
}

.pocket.hinted { background: #ffe9a0; box-shadow: 0 0 0 3px #f0b400 }
.pocket:hover { translate: 0 -2px; background: white }

/* A garment that rises still takes clicks where it was. */
.pocket:hover::after { content: ""; position: absolute; inset: 0 0 -5px }

.pocket[aria-pressed="true"] {
  translate: 0 -5px;
  background: #dcedff;
  box-shadow: 0 0 0 3px var(--bedtime);
}

.remarks { grid-area: remarks; margin: 0; font-size: 0.95rem; line-height: 1.3 }
.controls { grid-area: controls; display: flex; flex-wrap: wrap; gap: 0.4rem }

@media (max-width: 44rem) {
  .tray { grid-template: "bag" "controls" "remarks" / minmax(0, 1fr); justify-items: center; gap: 0.5rem }
  .remarks { min-height: 2.6em; text-align: center }
}

@media (max-width: 66rem) and (max-height: 30rem) and (orientation: landscape) {
  .bar { grid-area: 1 / 2 / span 2; display: grid; border-left: 1px solid #dcc9a4; overflow-y: auto }

  .tray {
    grid-template: "bag" auto "controls" auto "remarks" 1fr / minmax(0, 1fr);
    place-items: start center;
    gap: 0.6rem;
    padding: 1.75rem 0.4rem 0.4rem;
    border: none;
  }

  .bag { gap: 0.2rem }
  .pocket { --icon-size: min(2.9rem, 6vw); height: 4.4rem; font-size: min(0.72rem, 1.7vw) }
  .controls { justify-content: center }
  .remarks { text-align: center }
}

@media (forced-colors: active) {
  .pocket.hinted {
    forced-color-adjust: none;
    background: Mark;
    color: MarkText;
    box-shadow: 0 0 0 3px CanvasText;
    outline-color: CanvasText;
  }
}
