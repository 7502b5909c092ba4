#best-months { break-inside: avoid }
.columns { align-items: start; --column-width: 24rem; --gap: 1.5rem }
