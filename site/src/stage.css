.stage {
  position: relative;
  justify-self: center;
  width: min(100%, (100dvh - 15rem) * 1200 / 620);
  user-select: none;
}

canvas {
  display: block;
  width: 100%;
  height: auto;
  aspect-ratio: 1200 / 620;
  border-radius: 0.9rem;
  cursor: pointer;
  touch-action: manipulation;
  -webkit-tap-highlight-color: transparent;
}

.caption, .news, .banner { position: absolute; pointer-events: none }

.caption {
  inset: auto auto 3% 1.5%;
  margin: 0;
  color: var(--dim);
  font-size: clamp(0.55rem, 1.2vw, 0.8rem);
  letter-spacing: 0.18em;
  text-transform: uppercase;
}

/* This is in the top corner, where it hides no ring and the big button never covers it. */
.news {
  inset: 2% auto auto 1%;
  margin: 0;
  padding: 0.2em 0.6em;
  border-radius: 0.6em;
  background: rgb(17 13 28 / 0.88);
  color: var(--gold);
  font-size: clamp(0.75rem, 1.6vw, 1.1rem);
}

.banner {
  top: 62%;
  left: 50%;
  width: max-content;
  max-width: 92%;
  padding: clamp(0.6rem, 2vw, 1.4rem) clamp(1rem, 4vw, 2.6rem);
  border-radius: 0.9rem;
  background: rgb(17 13 28 / 0.88);
  text-align: center;
  translate: -50% -50%;
}

/* The result holds back for a moment, so that it doesn't cover the last catch. */
.result { animation: appear 0.4s 0.7s backwards }
@keyframes appear { from { opacity: 0 } }

/* A season's result has more to say, and still has to fit in a phone's picture. */
.banner.season { top: 55%; max-width: 98%; padding: clamp(0.35rem, 1.5vw, 1.4rem) clamp(0.5rem, 3vw, 2.6rem) }

.award { font-size: clamp(1.3rem, 3.5vw, 2.6rem); letter-spacing: 0.1em }
.banner h2 { margin: 0; font-size: clamp(1.2rem, 3vw, 2.1rem) }
.banner p { margin: 0.3rem 0 0; color: var(--dim) }

@media (max-width: 44rem) {
  .stage { width: min(100% + 2rem, max(35rem, (100dvh - 15rem) * 1200 / 620)) }
  canvas { border-radius: 0 }
}

/* The big button may cover the lower part of the picture here. */
@media (max-height: 32rem) and (width < 35rem) {
  .banner.season { top: 0; translate: -50% 0 }
}

@media (max-height: 32rem) and (min-width: 35rem) {
  .stage { width: min(100%, (100dvh - 6.5rem) * 1200 / 620) }
}
