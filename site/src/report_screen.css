.opponent :global(input) { width: 100% }
