.comparison {
  display: grid;
  grid-template-columns: 1fr 1fr;
  gap: 0.6rem;
  margin: 0;
  padding: 0;
  list-style: none;
}

.comparison li {
  display: grid;
  align-content: start;
  padding: 0.75rem;
  border-radius: var(--radius);
  background: var(--background);
}
