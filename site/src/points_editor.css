.budget { display: flex; flex-flow: row wrap; align-items: center; gap: 0.75rem 2rem; max-width: none }

/* Stet's own messages about the draft each get a whole line. */
.budget > :global(*) { flex: 1 1 100%; margin: 0 }
.budget > .meter { display: grid; flex: 1 1 16rem; gap: 0.375rem }
.budget > .row { flex: 0 1 auto }
.meter p { display: flex; align-items: center; gap: 0.75rem; margin: 0 }
.over { --team: var(--destructive-fill) }
