.seat { outline: none; -webkit-tap-highlight-color: transparent }
.seat.open { cursor: pointer }
.target { fill: transparent; stroke-width: 2.5 }
.seat.pointed .target { fill: #ffffff8c }
.seat:focus-visible .target { stroke: var(--ink) }
.rug { fill: #6b3f2a22; stroke-width: 3 }

/* A browser drops a click if what was pressed is removed, as a garment may be at any time. */
.occupant { pointer-events: none }

/* These are the neighbors who would take what you're holding. */
.guest.open .target { fill: #62a8ee2e }
.guest.open .rug { fill: #cfe6fd; stroke: #2f7fd1 }

.seat.hinted .target { fill: #ffd75e66; stroke: #c98a00; animation: beckon 0.8s infinite alternate }

@keyframes beckon {
  to { opacity: 0.5 }
}

.name {
  font: italic 15px var(--font-heading);
  text-anchor: middle;
  fill: #55414f;
}

.chair { stroke: #7d6248; stroke-width: 1.6; stroke-linejoin: round }
.wood { fill: #dfbf7a }
.velvet { fill: #b79ac4 }

@media (max-width: 66rem), (orientation: portrait) {
  .name { font-size: 18px }
}

/* The theme's color replaces the floor's here, but a browser leaves what's drawn on it alone. */
@media (forced-colors: active) {
  .name { fill: CanvasText; stroke: Canvas; stroke-width: 4; stroke-linejoin: round; paint-order: stroke }
  .target { fill-opacity: 0.4 }
  .seat:focus-visible .target { stroke: CanvasText }
}
