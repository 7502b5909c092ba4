/* What's left stays in view while a phone scrolls through the bowls. */
.in-view { position: sticky; top: 3.25rem; z-index: 1; display: grid; gap: .25rem; padding-block: .25rem; background: var(--background) }
.hand {
  display: flex;
  flex-wrap: wrap;
  align-items: center;
  justify-content: space-between;
  gap: .25rem 1rem;
  min-height: 3.75rem;
  padding: .4rem 1rem;
  border-radius: var(--radius);
  background: var(--secondary);
}
.hand p { display: grid; margin: 0 }
.hand.done { background: var(--help-soft) }
/* A refusal would otherwise stay until the next Save, though the total is now right. */
.hand.done + :global(.field-error) { display: none }
.hand.over { background: var(--destructive-soft); color: var(--destructive) }
.handful { display: flex; gap: 2px; --bean-size: min(1.2rem, 3.3vw) }

.bowls { display: grid; grid-template-columns: repeat(6, minmax(0, 1fr)); gap: 1.25rem 1rem }
.month { display: grid; align-content: start; justify-items: center; gap: .4rem }
.bowl {
  display: flex;
  flex-wrap: wrap;
  place-content: center;
  align-items: center;
  gap: 2px;
  width: min(100%, 7rem);
  aspect-ratio: 1;
  padding: .9rem;
  border: 4px solid var(--clay);
  border-radius: 50%;
  background: var(--sand);
  box-shadow: inset 0 4px 10px #0002;
  color: var(--muted-foreground);
  opacity: 1;
  touch-action: manipulation;
  --bean-size: 1.15rem;
}
.bowl:enabled:hover { border-color: var(--bean) }
.counter { display: grid; grid-template-columns: auto minmax(0, 1fr); gap: .25rem; width: min(100%, 7rem) }
.counter input { width: 100%; min-width: 0; font-weight: 600; text-align: center }
.counter :global(.field-error) { grid-column: 1 / -1 }

@media (max-width: 48rem) {
  .bowls { grid-template-columns: repeat(3, minmax(0, 1fr)); gap: 1rem .75rem }
  .bowl { width: min(100%, 5.75rem); padding: .6rem; --bean-size: .95rem }
}
