.tallies { display: grid; gap: 0.15rem }

.tally {
  --icon-size: 2rem;
  display: grid;
  grid-template-columns: auto 3.9rem 1fr 3.7rem;
  align-items: center;
  gap: 0.4rem;
  font-size: 0.85rem;
}

.pips { display: flex; gap: 2px; height: 0.65rem }
.pips i { flex: 1; border-radius: 2px; background: #e6dac3; transition: background 0.4s }
.pips .filled { background: var(--bedtime) }
.complete .pips .filled { background: #2f7fd1 }
.count { text-align: right; font-variant-numeric: tabular-nums }
.complete .count { color: #1d5fa6; font-weight: 700 }
