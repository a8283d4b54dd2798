.place { display: flex; align-items: center; gap: 0.5rem }
.place b { flex: none; min-width: 1.5rem; font-variant-numeric: tabular-nums }

.podium {
  display: grid; grid-template-columns: repeat(3, minmax(0, 12rem)); gap: 0.5rem;
  justify-content: center; align-items: end; padding: 0; list-style: none;
}
.podium li { display: grid; justify-items: center; gap: 0.4rem; text-align: center; overflow-wrap: anywhere }
.podium li:nth-child(2) { order: -1 }

.step {
  display: grid; place-content: center; width: 100%; height: 4rem; color: white;
  border-radius: var(--radius) var(--radius) 2px 2px; background: var(--table);
}
.step b { font-size: 1.4rem; line-height: 1.2 }
.rank-1 .step { height: 7rem; background: var(--ball); color: var(--on-ball) }
.rank-2 .step { height: 5.25rem }
