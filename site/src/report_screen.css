.opponent :global(input) { width: 100% }

.unsent { display: contents }
.unsent :global(button + button) { margin-inline-start: 0.5rem }
