.calendar { display: grid; gap: 0.5rem; padding-top: 0.625rem }
header { display: flex; flex-wrap: wrap; gap: 0.25rem 1rem; align-items: center }
h2, p, label { margin: 0 }
.status { white-space: normal }
.controls { display: flex; flex-wrap: wrap; justify-content: end; align-items: center; margin-inline-start: auto }
.controls [aria-expanded="true"] { background: var(--selected) }
.controls label { margin-inline: 0.5rem; font-size: 0.8125rem }
.paging { display: flex; align-items: center }

.strip { display: grid; gap: 0.25rem 2px }

.day { display: grid; gap: 0; justify-content: center; padding: 0.2rem 0; border-radius: 0.4rem; font-weight: 600; line-height: 1.25; text-align: center; cursor: pointer }
.day small { color: inherit; font-size: 0.6875rem; font-weight: 400 }
.day.closed { background: var(--muted); color: var(--muted-foreground); font-weight: 400 }
.day:hover { background: var(--selected) }
.day[aria-current] { box-shadow: inset 0 0 0 1px var(--pen) }
.day.stuck { background: var(--destructive-soft); color: var(--destructive) }
.day[aria-pressed="true"] { background: var(--pen); color: var(--card) }

.bar { overflow: hidden; padding-inline: 2px; border-radius: 0.35rem; font-size: 0.75rem; font-weight: 600; line-height: 1.5rem; text-align: center; text-overflow: ellipsis; white-space: nowrap }
.bar-signer { background: var(--success-soft); box-shadow: inset 0 0 0 1px color-mix(in srgb, var(--success) 25%, transparent); color: var(--success) }
.bar-gap { background: var(--destructive-fill); color: var(--destructive-foreground) }
.bar-closed, .bar-holiday { background: var(--muted); color: var(--muted-foreground); font-weight: 400 }
.bar-covered { background: var(--warning-soft); color: var(--warning) }
.bar-uncovered { outline: 1px dashed var(--warning-mark); outline-offset: -1px; color: var(--warning) }

.holidays { grid-column: 1 / -1; display: flex; flex-wrap: wrap; gap: 0 1rem; justify-content: end; color: var(--muted-foreground); font-size: 0.75rem; overflow-wrap: anywhere }
.holidays :global(svg) { margin-inline-end: 0.25rem }

.lane { grid-column: 1 / -1; margin-top: 0.25rem; padding-top: 0.25rem; border-top: 1px solid var(--border); color: var(--muted-foreground); font-size: 0.75rem }
.lane b { color: var(--foreground) }
