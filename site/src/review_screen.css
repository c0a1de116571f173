.questions { gap: 1.75rem }
.question { gap: .625rem }
.question h2 { margin: 0; font-size: 1.125rem }

.options {
  display: grid;
  grid-template-columns: repeat(auto-fit, minmax(10rem, 1fr));
  gap: .625rem;
}

.option {
  display: grid;
  align-content: start;
  justify-content: stretch;
  gap: .5rem;
  height: auto;
  padding: .875rem;
  border: 1px solid var(--input);
  border-radius: var(--radius);
  background: var(--card);
  text-align: start;
  white-space: normal;
}

.option:hover { border-color: var(--primary) }

.option[aria-pressed=true] {
  border-color: var(--primary);
  background: var(--selected);
  box-shadow: 0 0 0 1px var(--primary);
}

.option-label {
  display: flex;
  align-items: center;
  gap: .375rem;
  font-size: .8125rem;
  color: var(--muted-foreground);
}

.option[aria-pressed=true] .option-label { color: var(--primary-text); font-weight: 600 }

.earlier {
  padding-inline-start: .75rem;
  border-inline-start: 2px solid var(--border);
  font-size: .8125rem;
  color: var(--muted-foreground);
}

@media (max-width: 36rem) {
  .options { grid-template-columns: 1fr }
}
