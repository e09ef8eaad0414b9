ul { display: grid; gap: 0.6rem; padding: 0; list-style: none }
b { color: var(--gold) }
h2 { font-size: 1.3rem; outline: none }
