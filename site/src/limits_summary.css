.limits { display: flex; flex-wrap: wrap; gap: 0.5rem 2rem; margin: 0; overflow-wrap: anywhere }
.why { flex: 1 1 12rem }
dt { margin: 0; color: var(--muted-foreground); font-size: 0.8125rem; font-weight: 400 }
dd { margin: 0; color: var(--foreground) }
