ul, ol { display: flex; margin: 0; padding: 0; list-style: none }
li { margin: 0 }

.inside { --tint: #9474e0 }
.flying { --tint: #f58c8c }
.caught { --tint: var(--gold) }
.escaped { --tint: #463c63 }

.tally { padding-top: 0.5rem }
.bar { display: flex; height: 6px; overflow: hidden; border-radius: 3px }
.bar span { background: var(--tint) }
.tally ul { flex-wrap: wrap; gap: 0 0.5rem; padding-top: 0.35rem; color: var(--dim) }
.tally li { min-width: 7rem; font-variant-numeric: tabular-nums }
.tally b { color: #f4eefc }
.tally .total { margin-left: auto; text-align: right }

.tally li:not(.total)::before {
  content: "";
  display: inline-block;
  width: 0.55rem;
  height: 0.55rem;
  margin-right: 0.4rem;
  border-radius: 50%;
  background: var(--tint);
}

.controls { display: flex; align-items: center; gap: 1rem 1.5rem; min-height: 7.5rem }
.lesson { flex: 1 }
.lesson h2 { margin: 0; font-size: 1.35rem }
.lesson small { margin-right: 0.3rem; color: var(--gold); font-size: 1em; font-weight: 400 }
.lesson p { max-width: 46rem; margin: 0.2rem 0 0; color: var(--dim); font-size: 0.9rem }
.lesson .best { color: #f4eefc }

.roster { gap: 0.3rem }

.roster li {
  display: grid;
  width: 4rem;
  padding-block: 0.4rem;
  border: 2px solid transparent;
  border-radius: 0.6rem;
  background: var(--ledge);
  text-align: center;
}

.roster small { color: var(--dim) }
.roster .next { border-color: currentColor }
.roster .fed { background: currentColor }
.roster .fed * { color: var(--stone) }

button {
  display: grid;
  gap: 0;
  align-content: center;
  width: 14rem;
  height: 4.4rem;
  border: 0;
  border-radius: 0.9rem;
  background: var(--gold);
  color: var(--stone);
  font-size: 1.25rem;
  font-weight: 700;
  touch-action: manipulation;
  transition: none;
  user-select: none;
}

button small { color: inherit; font-size: 0.75rem; font-weight: 400 }
button:active { translate: 0 2px }
button.resting { background: var(--ledge); color: var(--dim) }

@media (max-width: 58rem) {
  .controls { flex-direction: column-reverse; align-items: stretch; padding-block: 1rem }
  .roster li { flex: 1 }
  button { width: 100%; height: 5.5rem }
}

@media (max-width: 44rem) {
  .tally li { min-width: 5.6rem; font-size: 0.75rem }
  .tally .total { margin-left: 0; text-align: left }
}

@media (max-height: 32rem) and (min-width: 35rem) {
  .controls { grid-area: 2 / 2 / 4; flex-direction: column; gap: 0.5rem; padding-block: 0 0.5rem }
  .lesson h2 { font-size: 1.05rem }
  .lesson p, .roster, .tally { font-size: 0.75rem }
  .tally li { min-width: 5.2rem }
  .roster { width: 100%; gap: 0.1rem; font-size: 0.65rem }
  .roster li { min-width: 0 }
  .roster small { font-size: 0.55rem }
  button { width: 100%; height: 5.5rem }
}

/* With no room beside the picture or below it, the button stays in view, so that giving it the
   focus doesn't scroll the picture away. */
@media (max-height: 32rem) and (width < 35rem) {
  .controls { padding-bottom: 4rem }
  button { position: fixed; inset: auto 0 0; height: 3rem; border-radius: 0 }
}
