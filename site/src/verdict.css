.verdict {
  display: flex;
  align-items: center;
  gap: .9rem;
  max-width: none;
  padding: 1rem 1.25rem;
  border-radius: var(--radius);
  font-family: var(--font-heading);
  font-size: clamp(1.15rem, 2.4vw, 1.5rem);
  line-height: 1.25;
  overflow-wrap: anywhere;
}
.verdict :global(svg) { flex: none; width: 1.5rem; height: 1.5rem; color: var(--tone) }
.missed { background: var(--destructive-soft); --tone: var(--destructive) }
.partly { background: var(--warning-soft); --tone: var(--warning) }
.reached { background: var(--success-soft); --tone: var(--success) }
