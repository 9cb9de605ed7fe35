.working-days { --column-width: 14rem; --gap: 0.75rem 1.5rem; padding: 0.5rem 0.75rem 0.75rem; border: 1px solid var(--border); border-radius: 0.5rem; overflow-wrap: anywhere }
.week header { display: flex; align-items: center; justify-content: space-between; border-bottom: 1px solid var(--border) }
.week h3 { margin: 0; color: var(--muted-foreground); font-size: 0.8125rem }
.week p { margin: 0; padding-top: 0.5rem }
