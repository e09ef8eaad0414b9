.stars { color: #524770; line-height: 1 }
.earned { color: var(--gold) }
