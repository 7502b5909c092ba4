.notes { font-family: var(--font-heading); font-size: 1.1rem; white-space: pre-wrap; overflow-wrap: anywhere }
