.flight { opacity: 0 }
.bagged .flight { animation: into-the-bag 0.45s ease-in }

/* The round goes from left to right, and is over within session.stet's `sweep_time`. */
.copied .flight { animation: copy 0.45s calc(300ms + var(--column) * 25ms) ease-in-out forwards }

@keyframes into-the-bag {
  from { opacity: 1; translate: var(--from-x) var(--from-y) }
  80% { opacity: 1 }
  to { translate: var(--to-x) calc(var(--to-y) - 15px); scale: 0.3 }
}

@keyframes copy {
  from { opacity: 0.6; translate: var(--from-x) var(--from-y) }
  to { opacity: 1; translate: var(--to-x) var(--to-y) }
}
