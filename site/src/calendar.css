.calendar { margin-top: 1.5rem; border: 1px solid var(--border); border-radius: var(--radius); background: var(--card) }
.line {
  display: grid;
  grid-template: "who year share" / 14.5rem minmax(0, 1fr) 8.5rem;
  gap: 0 1rem;
  padding: 0 1rem;
  break-inside: avoid;
}
.line + .line { border-top: 1px solid var(--border) }
.line > :global(.year) { grid-area: year; margin: 0 }
.nobody { max-width: none; margin: 0; padding: 2.5rem 1rem; border-top: 1px solid var(--border); text-align: center }
.heading {
  position: sticky;
  top: 3.25rem;
  z-index: 1;
  padding-block: .5rem;
  border-radius: var(--radius) var(--radius) 0 0;
  background: var(--card);
}
.legend { margin-top: .5rem; max-width: none; color: var(--muted-foreground); font-size: .85rem }

.who { grid-area: who; align-self: center; min-width: 0; padding-block: .6rem; overflow-wrap: anywhere }
.who h3 { margin: 0; font-size: 1.1rem }
.who a { color: inherit; text-decoration-color: var(--input) }
.who p { margin: 0; color: var(--muted-foreground); font-size: .85rem }

.plan { align-items: center }
.plan .who { margin: 0; padding-block: .5rem; color: var(--help); font-weight: 600 }
.band span { height: var(--band-height, .9rem); margin-inline: 1px; border-radius: 3px; background: var(--secondary) }
.band .planned { background: var(--help) }

.closed { align-items: center }
.closed strong { font-weight: 600 }
.marks span { display: grid; justify-items: center }

.share { grid-area: share; display: grid; align-content: center; justify-items: end; gap: .2rem; padding-block: .5rem }
.share p { margin: 0; white-space: nowrap }
.share strong { font-size: 1.4rem; font-variant-numeric: tabular-nums }
.share small, .heading .share { color: var(--muted-foreground) }
.heading .share { padding: 0; font-size: .8rem; font-weight: 600 }

@media (max-width: 60rem) {
  .line { grid-template: "who share" "year year" / minmax(0, 1fr) auto; padding-inline: .5rem }
  .plan, .closed { padding-bottom: .6rem }
  .heading .share { display: none }
}
