.request { display: grid; gap: 0.75rem }

.fields { display: grid; grid-template-columns: repeat(4, minmax(0, 1fr)); gap: 0.75rem }

.stories { display: flex; flex-wrap: wrap; gap: 0.375rem; align-items: center }
.stories span { margin-inline-end: 0.25rem; color: var(--muted-foreground); font-size: 0.8125rem }
.stories button { border-radius: 1rem; font-weight: 400 }
.stories [aria-pressed="true"] { border-color: var(--pen); background: var(--pen); color: var(--card) }

@media (width < 42rem) {
  .fields { grid-template-columns: repeat(2, minmax(0, 1fr)) }
  .stories { flex-wrap: nowrap; overflow-x: auto; padding-block: 0.25rem }
  .stories > * { flex: none }
}
