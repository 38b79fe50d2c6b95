.shift { display: grid; gap: 0.75rem; min-width: 0; padding: 0.75rem; border: 1px solid var(--border); border-radius: var(--radius) }
.shift legend { margin: 0; padding-inline: 0.25rem }
.days { display: grid; grid-template-columns: repeat(7, minmax(0, 1fr)) }
.days label { display: grid; grid-template-columns: auto; justify-items: center; gap: 0.25rem; margin: 0; padding-block: 0.25rem }
.days :global(.field-error) { grid-column: 1 / -1; order: 1 }
.times { display: flex; align-items: end; gap: 0.75rem }
.times label { flex: 1; min-width: 0; margin: 0 }
