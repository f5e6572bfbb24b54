.monarch { display: block; height: 100%; overflow: visible }
.cape, .gold { stroke: var(--ink); stroke-width: 1.5; stroke-linejoin: round }
.cape { fill: #7d47b8 }
.gold { fill: var(--gold) }
.scepter { stroke: #d9a72e; stroke-width: 4; stroke-linecap: round }

.crowns { display: inline-flex; gap: 0.1em; vertical-align: -0.1em }
.crowns svg { width: 1.3em }
.missed { opacity: 0.28 }
.missed .gold { fill: none }
