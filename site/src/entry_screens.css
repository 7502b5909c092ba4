.entry { gap: 1.25rem; max-width: none }
.meeting { display: grid; grid-template-columns: 2fr 1fr 1fr; gap: 1rem }
.question { margin: 0; font-family: var(--font-heading); font-size: 1.15rem }

@media (max-width: 48rem) {
  .meeting { grid-template-columns: repeat(2, minmax(0, 1fr)) }
  .meeting > :global(:first-child) { grid-column: 1 / -1 }
}

/* A refused field is scrolled clear of the header, with its label. */
.meeting :global(input) { scroll-margin-top: 6rem }
