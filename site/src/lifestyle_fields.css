.questions { display: grid; outline: 0 }

.question {
  display: grid;
  grid-template-columns: repeat(auto-fit, minmax(min(100%, 20rem), 1fr));
  gap: 0.75rem 2rem;
  padding-block: 1rem;
  border-top: 1px solid var(--border);
}

fieldset { display: flex; flex-flow: row wrap; align-content: start; gap: 0.4rem }
legend.muted { font-weight: 400 }

.choice {
  --tone: var(--primary);
  display: flex;
  align-items: center;
  gap: 0.4rem;
  padding: 0.35rem 0.7rem;
  border: 1px solid var(--border);
  border-radius: 2rem;
  font-size: 0.875rem;
  cursor: pointer;
}

.choice input { margin: 0; accent-color: var(--tone) }
.choice.dealbreaker { --tone: var(--destructive) }

.choice:has(:checked) {
  border-color: var(--tone);
  background: color-mix(in oklab, var(--tone) 12%, var(--card));
}
