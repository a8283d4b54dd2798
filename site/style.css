@import "stet/look";

/* The colors are those of a blue table and an orange ball. */
@palette { color: #1d56a5 }

:root { --table: #17488c; --ball: #ff8a1f; --on-ball: #3b1c00; --radius: 0.6rem }

main section { border-top: 0; padding-top: 0 }
.search { flex: 0 1 16rem; margin-inline-start: auto }
.search > * { width: 100%; max-width: none }
@media (max-width: 47.99rem) { .search { flex-grow: 1 } }
.badges { display: inline-flex; flex-wrap: wrap; gap: 0.25rem }
h1 { overflow-wrap: anywhere }
main.form-screen { max-width: 36rem }

.ball {
  display: inline-block; flex: none; width: 1.1rem; aspect-ratio: 1; border-radius: 50%;
  background: radial-gradient(circle at 35% 30%, #ffd2a1, var(--ball) 55%, #d96a00);
}

/* A table from above, with its edge lines, its net and its center line. */
.table-top {
  position: relative; border-radius: var(--radius); color: white;
  outline: 2px solid #ffffffd0; outline-offset: -8px;
  background:
    linear-gradient(#ffffffd0 0 0) center / 4px 100% no-repeat,
    linear-gradient(#ffffff50 0 0) center / calc(100% - 16px) 1px no-repeat,
    var(--table);
}

.welcome { display: grid; justify-items: center; gap: 0.75rem; max-width: 24rem; margin-inline: auto; padding-block: 1rem; text-align: center }
.welcome .table-top { width: 13rem; aspect-ratio: 9 / 5; margin-bottom: 0.5rem }
.welcome :is(h1, p) { margin: 0 }
.welcome .ball { position: absolute; top: 24%; left: 70% }

.to-do {
  min-width: 1.25rem; padding-inline: 0.3rem; border-radius: 1rem; background: var(--ball); color: var(--on-ball);
  font-size: 0.75rem; font-weight: 700; line-height: 1.25rem; text-align: center;
}
@media (max-width: 47.99rem) {
  .shell nav a { position: relative }
  .to-do { position: absolute; top: 0.15rem; left: calc(50% + 0.6rem) }
}
@media (max-width: 62rem) { .own-name { display: none } }
.own-name { max-width: 10rem; overflow: hidden; text-overflow: ellipsis; white-space: nowrap }

.sign-in { width: 100%; max-width: 24rem; margin-inline: auto }
.signed-out { visibility: hidden }
.sign-in-again { width: 26rem; border: 0; background: none; box-shadow: none }
.sign-in-again[open] { display: grid; gap: 1rem }
.sign-in-again > .row { order: -1 }
.sign-in-again::backdrop { background: var(--background) }
fieldset[name=code] { display: contents }
