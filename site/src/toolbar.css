header { display: flex; align-items: center; gap: 0.5rem 1.25rem; padding-block: 0.5rem }
h1 { margin: 0 auto 0 0; font-size: 1.7rem; font-weight: 600; white-space: nowrap }
h1 i { color: var(--dim); font-size: 0.75em; font-weight: 400 }

.tools { display: flex }
nav { display: flex; gap: 0.3rem }

nav button {
  display: grid;
  gap: 0;
  place-content: center;
  width: 2.9rem;
  height: 2.6rem;
  border: 2px solid transparent;
  border-radius: 0.6rem;
  background: var(--ledge);
  font-weight: 700;
  line-height: 1.1;
  text-align: center;
}

nav button:hover { border-color: var(--dim) }
nav button[aria-pressed="true"] { border-color: var(--gold) }
nav small { font-size: 0.65rem }

@media (max-width: 58rem) {
  header { flex-wrap: wrap; column-gap: 0 }
  h1 { font-size: clamp(0.8rem, 4.6vw, 1.7rem) }
  nav { order: 1; width: 100% }
  nav button { flex: 1; min-width: 0 }
}

@media (max-height: 32rem) and (min-width: 35rem) {
  header { grid-column: 1 / -1; flex-wrap: nowrap; column-gap: 0.6rem }
  h1 { font-size: 1.1rem }
  nav { order: 0; width: auto; min-width: 0 }
}
