.page { max-width: 92rem; margin-inline: auto; padding: 0 1.5rem 3rem }

.masthead { display: flex; gap: 0.25rem; align-items: center; padding-block: 0.875rem }

h1 { display: flex; gap: 0.5rem; align-items: center; margin: 0 auto 0 0; font-size: 1.7rem }
h1 :global(svg) { width: 1.2em; height: 1.2em; color: var(--pen) }

.desk { display: grid; grid-template-columns: minmax(0, 1fr) 22.5rem; gap: 1.5rem; align-items: start }
.workings, .answer { display: grid; grid-template-columns: minmax(0, 1fr); gap: 0.875rem }

/* In one column, the answer comes straight after the question. */
@media (width < 66rem) {
  .page { padding-inline: 0.75rem }
  h1 { font-size: 1.25rem }
  .desk { grid-template-columns: minmax(0, 1fr); gap: 1rem }
  .workings, .answer { display: contents }
  .desk :global(.request), .desk :global(.slip), .desk :global(.trail) { order: -1 }
}
