.advice strong { color: var(--help); font-family: var(--font-heading); font-size: 1.7rem; line-height: 1.2 }
.advice p { margin: .25rem 0 0; overflow-wrap: anywhere }

figure { margin: 0 }
figcaption { margin-top: .25rem; color: var(--muted-foreground); font-size: .85rem }
.option { display: grid; grid-template-columns: minmax(0, 1fr); gap: 0; padding: .25rem 2px; font-size: .78rem; text-align: center }
.option:enabled:hover { background: var(--secondary) }
.option[aria-pressed=true] { background: var(--help-soft) }
.column { display: flex; flex-direction: column; justify-content: end; height: 9rem; border-bottom: 1px solid var(--input) }
.bar { border-radius: 4px 4px 0 0; background: var(--clay) }
.option[aria-pressed=true] .bar { background: var(--help) }
.option:disabled { opacity: 1; color: var(--muted-foreground) }
/* The word is wider than a phone's column, so it's written upward. */
.closed { align-self: center; margin-bottom: .4rem; writing-mode: vertical-rl; rotate: 180deg }
.name { padding-top: .2rem; font-weight: 600 }
.note { min-height: 1.4em; color: var(--muted-foreground) }

.trial h3 { margin: 0 }
.trial li { flex-wrap: nowrap }
.trial li > div { min-width: 0; overflow-wrap: anywhere }
.change { display: flex; flex: none; align-items: center; gap: .3rem; font-variant-numeric: tabular-nums }
.gain strong { color: var(--success) }
.loss strong { color: var(--destructive) }
.reach { flex: none; width: 7rem; text-align: end }

@media (max-width: 48rem) {
  .option { padding-inline: 1px; font-size: .66rem }
}
