.season-result { font-size: clamp(0.7rem, 1.8vw, 1.1rem); line-height: 1.3 }
h2 { margin: 0.3em 0 0; font-size: 1.4em }
p { margin: 0.2em 0 0; color: var(--dim) }
p:first-of-type { color: #f4eefc }

.moons { display: flex; justify-content: center; gap: 0.45em }
.moons span { width: 0.9em; height: 0.9em; border-radius: 50%; background: #524770 }
.moons .full { background: #f3e9d2 }

/* At the end of a whole season, its ten moons rise one after another, and turn to gold. */
.finale h2 { color: var(--gold); font-size: 1.9em }
.finale .full { width: 1.3em; height: 1.3em; background: var(--gold); box-shadow: 0 0 0.8em var(--gold) }

@media (prefers-reduced-motion: no-preference) {
  .finale .full { animation: rise 0.6s backwards }
}

@keyframes rise { from { opacity: 0; translate: 0 1em } }

/* Forced colors would paint every moon like the banner, so they're rings that fill once won. */
@media (forced-colors: active) {
  .moons span { forced-color-adjust: none; border: 1px solid CanvasText; background: none }
  .moons .full { background: CanvasText; box-shadow: none }
}
