.ask {
  display: grid;
  grid-template-columns: repeat(auto-fit, minmax(min(24rem, 100%), 1fr));
  gap: 1.5rem 3rem;
  align-items: start;
  max-width: none;
}

.ask > footer { grid-column: 1 / -1; padding-top: 1.25rem; border-top: 1px solid var(--border) }
.ask h2:not(:first-child) { margin-top: 1rem }

.pair {
  display: grid;
  grid-template-columns: repeat(auto-fit, minmax(11rem, 1fr));
  gap: 1rem;
  align-items: start;
}

.topics { display: grid; gap: .75rem; margin: 0; padding: 0; border: 0 }

.topic {
  display: grid;
  gap: .75rem;
  padding: .875rem 1rem;
  border: 1px solid var(--border);
  border-radius: var(--radius);
  background: var(--card);
}

.topic > label { font-weight: 600 }
.topic.asked { border-color: var(--primary) }
