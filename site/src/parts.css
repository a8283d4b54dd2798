.player { display: inline-flex; align-items: center; gap: 0.6rem; padding-block: 2px; min-width: 0; max-width: 100%; vertical-align: middle }
.player a { color: inherit; font-weight: 600; text-decoration: none; white-space: normal; overflow-wrap: break-word; min-width: 0 }
.player a:hover { text-decoration: underline }

.change { font-weight: 650; font-variant-numeric: tabular-nums }

.form { display: inline-flex; gap: 3px; vertical-align: middle }
.form > span {
  display: grid; place-items: center; width: 1.35rem; aspect-ratio: 1; border-radius: 50%;
  background: var(--muted); color: var(--muted-foreground); font-size: 0.65rem; font-weight: 700; line-height: 1;
}
.form > .won { background: var(--ball); color: var(--on-ball) }

fieldset[name=is_another_game] { display: contents }
