header { display: flex; align-items: center; justify-content: space-between; border-bottom: 1px solid var(--border) }
h3 { margin: 0; color: var(--muted-foreground); font-size: 0.8125rem }
ul { margin: 0; padding: 0; list-style: none }
li { display: flex; align-items: center; margin: 0; padding-top: 0.5rem }
li div { display: grid; flex: 1; line-height: 1.3 }
b { font-weight: 600 }
small { color: var(--muted-foreground) }
