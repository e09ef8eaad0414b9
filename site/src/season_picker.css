.picker { position: relative; display: flex; gap: 0; margin: 0 }

button, input {
  height: 2.6rem;
  min-height: 0;
  border: 2px solid transparent;
  background: var(--ledge);
  box-shadow: none;
}

button { display: grid; place-content: center; font-weight: 700 }
button:hover { border-color: var(--dim) }

.draw {
  flex: 1 0 auto;
  margin-right: 0.3rem;
  padding-inline: 0.4rem;
  border-radius: 0.6rem;
  font-size: 0.85rem;
}

.draw[aria-pressed="true"] { border-color: var(--gold) }
.go { width: 1.6rem; border-radius: 0 0.6rem 0.6rem 0 }

/* A phone zooms in on a field whose text is any smaller. */
input {
  flex: 1 0 auto;
  width: 3.1rem;
  padding: 0;
  border-color: #524770;
  border-radius: 0.6rem 0 0 0.6rem;
  font-size: 16px;
  text-align: center;
}

input[aria-invalid="true"] { border-color: #ff7a63 }

p {
  position: absolute;
  z-index: 1;
  inset: calc(100% + 0.3rem) 0 auto;
  margin: 0;
  padding: 0.4rem 0.6rem;
  border: 2px solid #ff7a63;
  border-radius: 0.6rem;
  background: var(--ledge);
  font-size: 0.8rem;
  pointer-events: none;
}

/* This matches the open night's button. */
@media (forced-colors: active) {
  .draw[aria-pressed="true"] { border-color: Highlight; background: Highlight }
}
