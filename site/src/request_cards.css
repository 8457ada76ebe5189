.revealed {
  display: grid;
  gap: 0.35rem;
  padding: 0.8rem 1rem;
  border-radius: var(--radius);
  background: color-mix(in oklab, var(--primary) 12%, var(--card));
  font-style: normal;
  font-weight: 600;
}

.revealed p { display: flex; align-items: center; gap: 0.5rem }
.revealed p, blockquote, blockquote p { margin: 0 }

blockquote {
  padding: 0.7rem 1rem;
  border: 0;
  border-radius: var(--radius);
  background: var(--background);
  color: inherit;
}
