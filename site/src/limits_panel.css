.limits-panel { display: grid; grid-template-columns: minmax(0, 1fr) auto; align-items: center; gap: 0.5rem 1rem; padding: 0.75rem 1rem }
h2 { display: flex; flex-wrap: wrap; align-items: baseline; gap: 0 0.75rem; margin: 0; font-size: 1rem }
h2 small { color: var(--muted-foreground); font-weight: 400; letter-spacing: 0 }
.limits-panel > * { margin: 0 }
.current { grid-column: 1 / -1 }
