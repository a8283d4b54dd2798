.pair { display: grid; grid-template-columns: 1fr 1fr; gap: 0.75rem; width: 100% }

.result {
  width: auto; padding: 0.9rem 1rem; border: 1px solid var(--input); border-radius: var(--radius);
  font-weight: 600; cursor: pointer;
}
.result:has(:checked) { border-color: var(--primary); background: var(--accent) }

/* A radio button that's drawn as a plain button, to leave room on a phone. */
.choice {
  position: relative; display: flex; align-items: center; justify-content: center; width: auto; min-height: 2.75rem; padding: 0 0.2rem;
  border: 1px solid var(--input); border-radius: var(--radius); font-weight: 600; text-align: center; cursor: pointer;
}
.choice input { position: absolute; inset: 0; width: 100%; height: 100%; margin: 0; opacity: 0; cursor: inherit }
.choice:has(:checked) { border-color: var(--primary); background: var(--primary); color: var(--primary-foreground) }
.choice:has(:focus-visible) { outline: 2px solid var(--primary-text); outline-offset: 2px }
@media (forced-colors: active) { .choice:has(:checked) { border-width: 4px } }

.lengths { display: grid; grid-template-columns: repeat(4, auto); gap: 0.35rem; width: 100% }

.game, .headings { display: grid; grid-template-columns: 0.8rem repeat(4, minmax(0, 1fr)) 2rem; align-items: center; gap: 0.35rem; width: 100% }
.headings { align-items: end; margin-bottom: -0.25rem; font-size: 0.75rem; line-height: 1.15; text-align: center }
.headings > :first-child { grid-column: 4 }

/* A line to write on, so that it isn't taken for another button. */
.game > input {
  width: 100%; min-width: 0; min-height: 2.75rem; padding-inline: 0; text-align: center;
  border-width: 0 0 2px; border-radius: 0; background: var(--muted); box-shadow: none;
}
.game > input::placeholder { font-size: 0.75rem; font-style: italic }
.game > button { width: 100%; min-width: 0; min-height: 2.75rem }
.game > :global(.field-error) { grid-column: 2 / -1; order: 1 }

output { font-weight: 600 }
