.rating { display: flex; flex-flow: row wrap; align-items: end; gap: 0.75rem; max-width: none; padding: 1rem }
.rating > * { flex: 1 1 6rem; margin: 0 }
.rating > .days { flex: 1 1 20rem }
.days button { flex: 1; min-width: 0; padding-inline: 0 }
.days [aria-pressed=true] { background: var(--foreground); color: var(--background) }
.rating > .reason { display: block; flex: 6 1 10rem }
.reason :global(input) { width: 100%; margin-block-start: 0.375rem }
.rating > .actions { flex-basis: 100% }
