.monarch { display: block; height: 100%; overflow: visible }
.cape, .gold { stroke: var(--ink); stroke-width: 1.5; stroke-linejoin: round }
.cape { fill: #7d47b8 }
.gold { fill: var(--gold) }
.scepter { stroke: #d9a72e; stroke-width: 4; stroke-linecap: round }

.honors { display: inline-flex; flex-wrap: wrap; justify-content: center; align-items: center; gap: 1px 0.25em }
.crowns { display: inline-flex; gap: 0.1em }
.crowns svg { width: 1.3em }
.missed { opacity: 0.28 }
.missed .gold { fill: none }

/* This is no taller than the crowns beside it. */
.unaided {
  padding: 0 0.45em;
  border-radius: 1em;
  background: var(--ink);
  color: var(--gold);
  font: 700 max(0.7rem, 0.55em) / 1.14 var(--font-sans);
}
