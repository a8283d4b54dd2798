.scoreboard { display: grid; grid-template-columns: repeat(2, 1fr); padding: 8px; text-align: center }
.scoreboard > div { display: grid; align-content: center; padding: 0.9rem 0.25rem }
dt { order: 1; font-size: 0.875rem; color: #d5e3fa }
dd { margin: 0; font-size: 2rem; font-weight: 750; line-height: 1.2; font-variant-numeric: tabular-nums }

/* In one row, the center line would run through the figures. */
@media (min-width: 48rem) {
  .scoreboard { grid-template-columns: repeat(4, 1fr); background-size: 4px 100%, 0 }
  .scoreboard > div { padding-block: 1.25rem }
  dd { font-size: 2.5rem }
}
