form { max-width: none }
[role=status] { margin: 0; font-weight: 600 }

.months { display: grid; grid-template-columns: repeat(12, minmax(0, 1fr)); gap: .4rem }
.months label {
  display: flex;
  flex-direction: column;
  align-items: center;
  gap: .4rem;
  padding-block: .75rem;
  border: 1px solid var(--border);
  border-radius: var(--radius);
  background: var(--card);
  cursor: pointer;
}
.months label:has(:checked) { border-color: var(--help); background: var(--help-soft); font-weight: 600 }

@media (max-width: 48rem) {
  .months { grid-template-columns: repeat(6, minmax(0, 1fr)) }
}
