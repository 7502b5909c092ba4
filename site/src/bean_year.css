.month-names { color: var(--muted-foreground); font-size: .8rem; font-weight: 600; text-align: center }

.bean-year { grid-template-rows: minmax(3.5rem, 1fr) auto auto auto .5rem }
.shade { grid-row: 1 / -1; border-inline-start: 1px solid var(--faint-line) }
.shade.planned { background: var(--help-soft) }
.month { grid-row: 1; display: grid; align-content: end; justify-items: center; gap: .15rem; padding-top: .6rem }
.count { font-size: .8rem; font-weight: 600; font-variant-numeric: tabular-nums }
.count.none { color: var(--muted-foreground); font-weight: 400 }

/* A pile grows upward, so that it reads as a bar, and starts another column after seven. */
.pile { display: grid; grid-auto-flow: column; grid-template-rows: repeat(7, auto); column-gap: 1px; scale: 1 -1 }

.stretch {
  margin: .2rem 2px 0;
  border-radius: 1rem;
  background: var(--bean);
  color: var(--background);
  font-size: .72rem;
  font-weight: 600;
  line-height: 1.15rem;
  min-height: 1.15rem;
  text-align: center;
  white-space: nowrap;
}
.goes-on { margin-inline-end: 0; border-start-end-radius: 0; border-end-end-radius: 0 }
.goes-back { margin-inline-start: 0; border-start-start-radius: 0; border-end-start-radius: 0 }

@media (max-width: 48rem) {
  .month-names, .stretch { font-size: .66rem }
  .pile { --bean-size: min(.6rem, 2.2vw) }
}
