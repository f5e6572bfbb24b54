.garment {
  stroke: var(--ink);
  stroke-width: 1.8;
  stroke-linejoin: round;
  stroke-linecap: round;
}

.bedtime { --cloth: var(--bedtime) }
.noble { --cloth: var(--noble) }
.military { --cloth: var(--military) }
.dandy { --cloth: var(--dandy) }

.cloth { fill: var(--cloth) }
.white { fill: #fffdf8 }
.gold { fill: var(--gold); stroke-width: 1.3 }
.plum { fill: #5d3579 }
.stripe { fill: none; stroke: #fffdf8; stroke-width: 3; stroke-linecap: butt }
.braid { fill: none; stroke: var(--gold); stroke-width: 2.2 }
.spots { fill: none; stroke-width: 2.2 }

.garment-icon {
  display: block;
  flex: none;
  width: var(--icon-size, 2.25rem);
  height: auto;
}
