.stats { margin-block: 1.5rem }
.plan { display: grid; gap: .2rem; min-width: 9rem; padding-block: .25rem; --band-height: .45rem }

.first-steps { display: grid; grid-template-columns: repeat(auto-fit, minmax(15rem, 1fr)); gap: 1rem; padding: 0; list-style: none; counter-reset: step }
.first-steps li { margin: 0 }
.first-steps li::before { content: counter(step); counter-increment: step; color: var(--bean); font: 700 2.2rem var(--font-heading) }
.first-steps p { margin: .25rem 0 0; color: var(--muted-foreground) }

/* Headings wrap, or the last column would be off a small laptop's screen. */
.villages :global(th button) { white-space: normal; text-align: inherit; line-height: 1.15 }
