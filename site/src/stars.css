.stars { color: #524770; line-height: 1 }
.earned { color: var(--gold) }

/* With forced colors every star is the same color, so one that isn't earned is cut to a dot. */
@media (forced-colors: active) {
  .stars, .earned { color: inherit }
  .stars > :not(.earned) { clip-path: circle(0.14em) }
}
