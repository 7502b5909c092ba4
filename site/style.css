@import "stet/look";

/* Help is drawn in green, and hardship in the red of a kidney bean. */
@palette { color: #2f6b4a; gray: warm }

:root {
  --font-size: 15px;
  --font-heading: "Iowan Old Style", "Palatino Linotype", Palatino, Georgia, "Liberation Serif", serif;
  --bean: light-dark(#8c2f1e, #e8906f);
  --help: light-dark(#2f6b4a, #7cc79b);
  --help-soft: light-dark(#dcefe0, #1f3a2a);
  --sand: light-dark(#f8f0e1, #2e2820);
  --clay: light-dark(#d9bf98, #64533b);
  --faint-line: light-dark(#0000000d, #ffffff12);
}

/* Whatever is drawn month by month has these columns, so that the months line up. */
.year { display: grid; grid-template-columns: repeat(12, minmax(0, 1fr)); print-color-adjust: exact }

/* A checkbox for each month, in the forms that choose some. */
.months { display: grid; grid-template-columns: repeat(12, minmax(0, 1fr)); gap: .4rem }
.months label {
  display: flex;
  flex-direction: column;
  align-items: center;
  gap: .4rem;
  padding-block: .75rem;
  border: 1px solid var(--border);
  border-radius: var(--radius);
  background: var(--card);
  cursor: pointer;
}
.months label:has(:checked) { border-color: var(--tick, var(--help)); background: var(--tick-soft, var(--help-soft)); font-weight: 600 }
.months label:has(:disabled) { border-style: dashed; background: none; cursor: not-allowed }
.months small { margin: 0; font-size: .75rem }

@media (max-width: 48rem) {
  .months { grid-template-columns: repeat(6, minmax(0, 1fr)) }
}
dialog .months { grid-template-columns: repeat(4, minmax(0, 1fr)); grid-auto-rows: 1fr }

.bean {
  width: var(--bean-size, 1.05rem);
  height: calc(var(--bean-size, 1.05rem) * .6);
  margin-top: 1px;
  border-radius: 48% 52% 60% 58% / 62% 60% 70% 72%;
  background: radial-gradient(circle at 35% 75%, #ffffff55 0 12%, transparent 40%), var(--bean);
}
.bean:nth-child(3n) { rotate: 9deg }
.bean:nth-child(3n + 1) { rotate: -7deg }

/* A name may have no space to wrap at, so it can break anywhere in the places that show one. */
hgroup, .back-link, .stats dd + dd, .list li, dialog, [popover], .field-error { overflow-wrap: anywhere }

.brand { font-family: var(--font-heading); font-size: 1.15rem }
.brand svg { background: var(--bean); color: var(--background) }
.account-link { display: flex; align-items: center; gap: .5rem; color: inherit; text-decoration: none }
.alert { max-width: none }
.refusal { max-width: 36rem; margin-inline: auto; padding: 4rem 1rem }
.short-form { max-width: 28rem }
.back-link { display: flex; align-items: center; gap: .25rem; width: fit-content; font-size: .9rem; text-decoration: none }
.flow > .back-link + * { margin-top: .25rem }

.welcome {
  display: grid;
  grid-template-columns: repeat(auto-fit, minmax(min(100%, 22rem), 1fr));
  gap: 2rem 4rem;
  align-content: center;
  align-items: center;
  max-width: 66rem;
  min-height: 100dvh;
  margin-inline: auto;
  padding: 1.5rem;
}
.welcome h1 { font-size: clamp(2.2rem, 6vw, 3.4rem); line-height: 1.05 }
.welcome h1 + p { color: var(--muted-foreground); font-size: 1.1rem }
.welcome figure { margin: 1rem 0 0 }
.welcome figcaption { margin-top: .5rem; color: var(--muted-foreground); font-size: .85rem }

.sign-in { width: 100%; max-width: 24rem; margin-inline: auto }
.signed-out { visibility: hidden }
.sign-in-again { width: 26rem; border: 0; background: none; box-shadow: none }
.sign-in-again[open] { display: grid; gap: 1rem }
.sign-in-again > .row { order: -1 }
.sign-in-again::backdrop { background: var(--background) }

@media print {
  .shell > header, .back-link, .toasts { display: none }
}
