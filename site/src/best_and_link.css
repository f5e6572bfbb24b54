.best-and-link { display: flex; flex-wrap: wrap; align-items: center; gap: 0.2rem 0.4rem }
button { background: var(--parchment) }
button:hover { background: white }
.best { margin-left: auto; font-weight: 600 }
.refused { order: 1; flex-basis: 100% }
.address { overflow-wrap: anywhere; user-select: all }
