/* Green is for help, so a closed month is ticked in another color. */
form { --tick: var(--foreground); --tick-soft: var(--secondary) }
