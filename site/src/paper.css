.paper {
  display: grid;
  gap: 1.25rem;
  max-width: 44rem;
  padding: clamp(1.25rem, 5%, 2.5rem);
  border: 1px solid var(--border);
  border-top: 4px solid var(--primary);
  border-radius: 3px;
  background: var(--paper);
  box-shadow: 0 10px 28px -18px rgb(40 30 10 / .45);
}

.paper > * { margin: 0 }

.paper > header {
  display: flex;
  flex-wrap: nowrap;
  align-items: start;
  justify-content: space-between;
  gap: 1rem;
}

.paper h2 { min-width: 0; margin: 0; font: 600 1.375rem / 1.2 var(--font-heading) }
.paper > footer { display: grid; gap: .5rem; font-size: .8125rem; color: var(--muted-foreground) }
.employer { color: var(--primary-text); font-weight: 600; overflow-wrap: anywhere }
.signature { font: italic 1rem var(--font-heading); color: var(--foreground) }

.stamp {
  flex: none;
  padding: .25rem .625rem;
  border: 2px dashed;
  border-radius: 4px;
  color: var(--muted-foreground);
  font-size: .6875rem;
  letter-spacing: .1em;
  text-align: center;
  text-transform: uppercase;
  rotate: 3deg;
}

.stamp b { display: block }
.stamp.released { border: 4px double; color: var(--success) }

.addressing {
  display: grid;
  grid-template-columns: auto 1fr;
  align-items: baseline;
  gap: .125rem 1rem;
  font-size: .875rem;
}

.lines { display: block; border-top: 1px solid var(--border) }

.lines > div {
  display: grid;
  gap: .25rem;
  padding-block: .875rem;
  border-bottom: 1px solid var(--border);
}

dt { color: var(--muted-foreground) }
dd, .lines dt { margin: 0; overflow-wrap: anywhere }

.answer { font: 600 1.125rem / 1.3 var(--font-heading); overflow-wrap: anywhere }
.answer.silent { font-style: italic; font-weight: 400; color: var(--muted-foreground) }
