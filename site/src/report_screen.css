.pair { display: grid; grid-template-columns: 1fr 1fr; gap: 0.75rem; width: 100% }

.result {
  width: auto; padding: 0.9rem 1rem; border: 1px solid var(--input); border-radius: var(--radius);
  font-weight: 600; cursor: pointer;
}
.result:has(:checked) { border-color: var(--primary); background: var(--accent) }

.opponent :global(input) { width: 100% }
