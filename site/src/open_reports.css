ul { display: grid; gap: 0.5rem; padding: 0; list-style: none }
li {
  display: flex; flex-wrap: wrap; align-items: center; gap: 0.75rem 1rem; margin: 0; padding: 0.75rem 1rem;
  border: 1px solid var(--border); border-radius: var(--radius); background: var(--card);
}
.urgent li { border-color: var(--ball); background: color-mix(in srgb, var(--ball) 7%, var(--card)) }

.summary { display: grid; flex: 1 1 18rem; justify-items: start; gap: 0.15rem; overflow-wrap: anywhere }
.summary a { color: inherit; font-weight: 650; text-decoration: none }
.summary a:hover { text-decoration: underline }
.summary p, .summary :global(.match-games) { margin: 0.25rem 0 0 }
.summary .status { white-space: normal }
