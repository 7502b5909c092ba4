.sheet { display: grid; gap: 1.1rem; width: 100%; max-width: 46rem; margin-inline: auto; padding: clamp(1rem, 4vw, 2.5rem); border: 1px solid var(--border); background: white; color: black }
.sheet > * { margin: 0; max-width: none }
.sheet h2 { font: 700 1.6rem var(--font-heading) }
.question { font: 1.15rem/1.4 var(--font-heading) }
.blanks { display: grid; grid-template-columns: 1fr 1fr; gap: 1.25rem 1.5rem }
.blanks p { margin: 0; max-width: none; border-bottom: 1px solid #666; font-size: .85rem }
.blanks .long { grid-column: 1 / -1; height: 4rem }
.circles { display: grid; grid-template-columns: repeat(4, minmax(0, 1fr)); gap: .9rem; padding: 0; list-style: none }
.circles li { margin: 0; font-size: min(1rem, 3.2vw); font-weight: 600; text-align: center }
.circles li::after { content: ""; display: block; aspect-ratio: 1; margin-top: .2rem; border: 2px solid #666; border-radius: 50% }

@media print {
  .screen-only { display: none }
  .sheet { max-width: none; padding: 0; border: 0 }
}
