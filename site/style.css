@import "stet/look";

@palette { color: #6a3fa0 }

:root {
  color-scheme: light;
  --font-heading: "Iowan Old Style", "Palatino Linotype", Palatino, Georgia, "Liberation Serif", serif;
  --ink: #2d1f3d;
  --night: #20163a;
  --gold: #f3cd62;
  --parchment: #fdf8ec;
  --bedtime: #62a8ee;
  --noble: #c92f45;
  --military: #2c7a55;
  --dandy: #f4a623;
  --watching: #c2410c;
  --audience: #6d35c9;
}

:root, body { background: var(--night) }
h1, h2, h3 { font-family: var(--font-heading); letter-spacing: 0 }

/* This keeps a toast off the room's name, and off the controls at the foot of a phone. */
.toasts { --toasts-inset: 7.75rem 0.5rem auto auto }

/* Only the toast itself takes clicks, and not the space around it. */
.toasts { pointer-events: none }
.toast { pointer-events: auto }

/* The look shrinks a pressed button, which would lose a click at its edge. */
button:active { scale: none }

/* The look exempts a chosen button from forced colors, so none of the page's own may reach it. */
@media (forced-colors: active) {
  button:is([aria-pressed="true"], [aria-current="true"]) {
    background: Highlight !important;
    color: HighlightText !important;
    outline-color: CanvasText;
  }
}

@media (prefers-reduced-motion: reduce) {
  *, ::before, ::after { animation: none !important; transition: none !important }
}
