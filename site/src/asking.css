.request { display: grid }

.fields { display: grid; grid-template-columns: repeat(4, minmax(0, 1fr)); gap: 0.75rem }

/* Its line is kept free, or it would move a button from under the click that left the field. */
.untaken { min-height: 1.5rem; margin: 0; color: var(--destructive); font-size: 0.8125rem; font-weight: 600; line-height: 1.5rem; overflow-wrap: anywhere }

.stories { display: flex; flex-wrap: wrap; gap: 0.375rem; align-items: center }
.stories span { margin-inline-end: 0.25rem; color: var(--muted-foreground); font-size: 0.8125rem }
.stories button { border-radius: 1rem; font-weight: 400 }
.stories [aria-pressed="true"] { border-color: var(--pen); background: var(--pen); color: var(--card) }

@media (width < 42rem) {
  .fields { grid-template-columns: repeat(2, minmax(0, 1fr)) }
  .stories { flex-wrap: nowrap; overflow-x: auto; padding-block: 0.25rem }
  .stories > * { flex: none }
}
