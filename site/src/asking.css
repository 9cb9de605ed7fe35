.request { display: grid }

.fields { display: grid; grid-template-columns: repeat(4, minmax(0, 1fr)); gap: 0.75rem }

/* It straddles the gap below the fields, or it would move a button from under the click that left them. */
.untaken {
  position: relative;
  width: fit-content;
  min-height: 1.125rem;
  margin: -0.1875rem 0;
  padding-inline: 0.5rem;
  border-radius: 0.375rem;
  color: var(--card);
  font-size: 0.8125rem;
  line-height: 1.125rem;
  overflow-wrap: anywhere;
  pointer-events: none;
}

.untaken:last-child { margin-bottom: -0.9375rem }
.untaken.shown { background: var(--destructive) }

.stories { display: flex; flex-wrap: wrap; gap: 0.375rem; align-items: center }
.stories span { margin-inline-end: 0.25rem; color: var(--muted-foreground); font-size: 0.8125rem }
.stories button { border-radius: 1rem; font-weight: 400 }
.stories [aria-pressed="true"] { border-color: var(--pen); background: var(--pen); color: var(--card) }

@media (width < 42rem) {
  .fields { grid-template-columns: repeat(2, minmax(0, 1fr)) }
  .stories { flex-wrap: nowrap; overflow-x: auto; padding-block: 0.25rem }
  .stories > * { flex: none }
}
