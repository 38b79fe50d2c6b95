.week-picker { display: flex; align-items: center; justify-content: space-between; padding: 0.25rem; border: 1px solid var(--border); border-radius: var(--radius); background: var(--card) }
p { margin: 0; display: grid; min-width: 9rem; line-height: 1.25; text-align: center }
small { color: var(--muted-foreground) }
