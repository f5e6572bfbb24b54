.garment {
  stroke: var(--ink);
  stroke-width: 1.8;
  stroke-linejoin: round;
  stroke-linecap: round;
}

.bedtime { --cloth: var(--bedtime) }
.noble { --cloth: #c92f45 }
.military { --cloth: #2c7a55 }
.dandy { --cloth: #f4a623 }

.cloth { fill: var(--cloth) }
.white { fill: #fffdf8 }
.gold { fill: var(--gold); stroke-width: 1.3 }
.plum { fill: #5d3579 }
.stripe { fill: none; stroke: #fffdf8; stroke-width: 3; stroke-linecap: butt }
.braid { fill: none; stroke: var(--gold); stroke-width: 2.2 }
.spots { fill: none; stroke-width: 2.2 }

.garment-icon {
  display: block;
  flex: none;
  width: var(--icon-size, 2.25rem);
  height: auto;
}
