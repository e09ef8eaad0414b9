header { display: flex; align-items: center; gap: 0.5rem 0.6rem; padding-block: 0.5rem }
h1 { margin: 0 auto 0 0; font-size: 1.6rem; font-weight: 600; white-space: nowrap }
h1 i { color: var(--dim); font-size: 0.75em; font-weight: 400 }

.tools { display: flex }
nav { display: flex; gap: 0.3rem; min-width: 0 }

nav button {
  display: grid;
  gap: 0;
  place-content: center;
  flex: 0 1 auto;
  width: 2.9rem;
  min-width: 0;
  height: 2.6rem;
  border: 2px solid transparent;
  border-radius: 0.6rem;
  background: var(--ledge);
  font-weight: 700;
  line-height: 1.1;
  text-align: center;
}

nav button:hover { border-color: var(--dim) }
nav button[aria-pressed="true"] { border-color: var(--gold) }
nav small { font-size: 0.65rem }

/* The title and the tools share the first row, and the nights and seasons the second. */
@media (max-width: 58rem) {
  header { display: grid; grid-template-columns: minmax(0, 1fr) auto; column-gap: 0.3rem }
  h1 { font-size: clamp(0.8rem, 4.6vw, 1.7rem) }
  .tools { grid-area: 1 / 2; justify-self: end }
  nav button { flex: 1 }
}

/* The nights need a whole row, so the seasons go under them. */
@media (width < 35rem) {
  nav, .seasons { grid-column: 1 / -1 }
}

/* A short window has no height for another row, so the seasons take the title's place. */
@media (max-height: 38rem) and (width < 35rem), (max-height: 32rem) and (max-width: 50rem) {
  h1 { position: absolute; clip-path: inset(50%) }
}

/* The tools are larger on a touch screen, and have to shrink to leave the seasons room. */
@media (max-height: 38rem) and (width < 35rem) {
  header { grid-template-columns: 1fr minmax(0, auto) }
  .seasons { grid-area: 1 / 1 }
  .tools { max-width: 100% }
  .tools button { flex-shrink: 1; min-width: 0 }
}

@media (max-height: 32rem) and (min-width: 35rem) {
  header { display: flex; grid-column: 1 / -1; column-gap: 0.3rem }
  h1 { font-size: 1.1rem }
  .tools { margin-left: auto }
}

/* With forced colors, the look gives an open button's words a color that needs this behind it. */
@media (forced-colors: active) {
  nav button[aria-pressed="true"] { border-color: Highlight; background: Highlight }
  nav small { color: inherit }
}
