.help { width: min(41rem, 100% - 1.5rem); max-width: none; background: var(--parchment) }
.help > * { margin: 0; color: var(--ink) }
.help > .primary { color: white }
.help[open] { display: grid; grid-template-columns: minmax(0, 1fr); gap: 0.6rem }
h2 { font-size: 1.6rem; outline: none }
h3 { font-size: 1.1rem }

.examples { display: grid; grid-template-columns: 1fr 1fr; gap: 0.5rem }
figure { margin: 0; padding: 0.5rem; border-radius: 0.6rem; background: #f4ead4; text-align: center }
.hats { --icon-size: 2.7rem; display: flex; justify-content: center }
