.floor {
  position: relative;
  min-height: 0;
  touch-action: manipulation; /* Two quick taps make a move, and don't zoom. */
  background:
    radial-gradient(ellipse at 50% 45%, transparent 45%, #6b3f2a33),
    linear-gradient(#3a214033, transparent 1.25rem),
    repeating-conic-gradient(from 45deg, #f8efdd 0 25%, #f2e5cd 0 50%) center / 6rem 4.5rem;
}

svg {
  position: absolute;
  inset: 0.5rem;
  width: calc(100% - 1rem);
  height: calc(100% - 1rem);
  overflow: visible;
  user-select: none;
}

.overlay { pointer-events: none }

.sightline { color: #85705f; stroke-width: 2.8; stroke-linecap: round; transition: opacity 0.15s }
.shaft { stroke: currentColor }
.head { fill: currentColor }
.idle .shaft { stroke-dasharray: 1 6 }
.watching { color: var(--watching); stroke-width: 4 }
.audience { color: var(--audience); stroke-width: 4 }
.overlay:has(.watching, .audience) .sightline:not(.watching, .audience) { opacity: 0.45 }

.you { transition: translate 0.35s ease-in-out }
.ghost { opacity: 0.55 }
.tag { fill: var(--ink) }
.name { font: 700 14px var(--font-sans); text-anchor: middle; fill: white }

.tap-again rect { fill: var(--gold); stroke: var(--ink); stroke-width: 2 }
.tap-again text { font: 700 22px var(--font-sans); text-anchor: middle; fill: var(--ink) }

.celebrating .sightline { opacity: 0; transition-duration: 0.8s }
.celebrating :global(.figure) { animation: hop 0.9s var(--glance-delay, 0s) ease-in-out infinite }

@keyframes hop {
  0%, 100% { rotate: -3deg }
  25%, 75% { translate: 0 -7px }
  50% { rotate: 3deg; translate: 0 0 }
}

@media (max-width: 66rem), (orientation: portrait) {
  svg {
    position: static;
    display: block;
    width: 100%;
    height: auto;
    max-height: max(18rem, 42dvh);
    margin: 0.25rem 0 1rem;
  }
}

/* On an upright phone, the hall leaves room for what's above it and for the controls below. */
@media (max-width: 44rem) {
  svg { max-height: clamp(18rem, 100dvh - 32rem, 42dvh) }
}

@media (max-width: 66rem) and (max-height: 30rem) and (orientation: landscape) {
  svg { height: 100%; max-height: none; margin: 0; padding-bottom: 0.25rem }
}

/* A preview's tag would blur the name of its chair. */
@media (forced-colors: active) {
  .ghost :is(.tag, .name) { display: none }
}
