@import "stet/look";

@palette { color: #8a63d2 }

:root {
  --stone: #110d1c;
  --ledge: #221a35;
  --gold: #ffce4a;
  --dim: #b5a9cc;
  --font-heading: "Iowan Old Style", Palatino, Georgia, "Liberation Serif", serif;
}

html, body { background: var(--stone) }

/* The page is as wide as it can be with the picture and the button both in the window. */
main {
  display: grid;
  grid-template-columns: minmax(0, 1fr);
  align-content: center;
  width: min(100%, max(60rem, (100dvh - 15rem) * 1200 / 620 + 2rem));
  min-height: 100dvh;
  margin-inline: auto;
  padding: 0 1rem;
  background: var(--stone);
  color: #f4eefc;
}

dialog { background: var(--ledge) }
h2 { font-family: var(--font-heading) }

@media (max-width: 44rem) {
  main { align-content: start }
}

/* On a phone that's held sideways, the controls go beside the picture. */
@media (max-height: 32rem) and (min-width: 35rem) {
  main { grid-template-columns: minmax(0, 1fr) 13.5rem; column-gap: 1rem; align-content: start }
}
