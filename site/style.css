@import "stet/look";

/* Help is drawn in green, and hardship in the red of a kidney bean. */
@palette { color: #2f6b4a; gray: warm }

:root {
  --font-heading: "Iowan Old Style", "Palatino Linotype", Palatino, Georgia, "Liberation Serif", serif;
  --bean: light-dark(#8c2f1e, #e8906f);
  --help: light-dark(#2f6b4a, #7cc79b);
  --help-soft: light-dark(#dcefe0, #1f3a2a);
  --faint-line: light-dark(#0000000d, #ffffff12);
}

/* Whatever is drawn month by month has these columns, so that the months line up. */
.year { display: grid; grid-template-columns: repeat(12, minmax(0, 1fr)); print-color-adjust: exact }

.brand { font-family: var(--font-heading); font-size: 1.15rem }
.brand svg { color: var(--bean) }
.account-link { display: flex; align-items: center; gap: .5rem; color: inherit; text-decoration: none }
.short-form { max-width: 28rem }

.welcome {
  display: grid;
  grid-template-columns: repeat(auto-fit, minmax(min(100%, 22rem), 1fr));
  gap: 2rem 4rem;
  align-content: center;
  align-items: center;
  max-width: 66rem;
  min-height: 100dvh;
  margin-inline: auto;
  padding: 1.5rem;
}
.welcome h1 { font-size: clamp(2.2rem, 6vw, 3.4rem); line-height: 1.05 }
.welcome h1 + p { color: var(--muted-foreground); font-size: 1.1rem }

.sign-in { width: 100%; max-width: 24rem; margin-inline: auto }
.signed-out { visibility: hidden }
.sign-in-again { width: 26rem; border: 0; background: none; box-shadow: none }
.sign-in-again[open] { display: grid; gap: 1rem }
.sign-in-again > .row { order: -1 }
.sign-in-again::backdrop { background: var(--background) }
fieldset[name=code] { display: contents }
