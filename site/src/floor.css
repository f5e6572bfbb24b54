.floor {
  position: relative;
  min-height: 0;
  background:
    radial-gradient(ellipse at 50% 45%, transparent 45%, #6b3f2a33),
    linear-gradient(#3a214033, transparent 1.25rem),
    repeating-conic-gradient(from 45deg, #f8efdd 0 25%, #f2e5cd 0 50%) center / 6rem 4.5rem;
}

svg {
  position: absolute;
  inset: 0.5rem;
  width: calc(100% - 1rem);
  height: calc(100% - 1rem);
  overflow: visible;
  user-select: none;
}

.sightline {
  stroke: #85705f;
  stroke-width: 2.8;
  stroke-linecap: round;
}

.sightline.idle { stroke-dasharray: 1 6 }

.seat { outline: none; -webkit-tap-highlight-color: transparent }
.seat.open { cursor: pointer }
.target { fill: transparent; stroke-width: 2.5 }
.seat:focus-visible .target { stroke: var(--ink) }
.rug { fill: #6b3f2a22; stroke-width: 3 }

/* These are the neighbors who would take what you're holding. */
.guest.open .target { fill: #62a8ee2e }
.guest.open .rug { fill: #cfe6fd; stroke: #2f7fd1 }

.name {
  font: italic 15px var(--font-heading);
  text-anchor: middle;
  fill: #55414f;
}

.chair { stroke: #7d6248; stroke-width: 1.6; stroke-linejoin: round }
.wood { fill: #dfbf7a }
.velvet { fill: #b79ac4 }

.you { pointer-events: none }
.you .tag { fill: var(--ink) }
.you .name { font: 700 14px var(--font-sans); fill: white }

@media (max-width: 54rem) {
  svg { position: static; display: block; width: 100%; height: auto; max-height: min(30rem, 85dvh); padding: 0.5rem 0.25rem }
  .name { font-size: 19px }
}
