.calendar { border: 1px solid var(--border); border-radius: var(--radius); background: var(--card) }
.line {
  display: grid;
  grid-template: "who year share" / 12.5rem minmax(0, 1fr) 8.5rem;
  column-gap: 1rem;
  padding-inline: 1rem;
  break-inside: avoid;
}
.line + .line { border-top: 1px solid var(--border) }
.line > :global(.year) { grid-area: year }
.heading { padding-block: .5rem }

.who { grid-area: who; align-self: center; min-width: 0; padding-block: .6rem; overflow-wrap: anywhere }
.who h3 { margin: 0; font-size: 1.1rem }
.who a { color: inherit; text-decoration-color: var(--input) }
.who p { margin: 0; color: var(--muted-foreground); font-size: .85rem }

@media (max-width: 60rem) {
  .line { grid-template: "who share" "year year" / minmax(0, 1fr) auto; padding-inline: .5rem }
}
