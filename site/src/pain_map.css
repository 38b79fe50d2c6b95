.bars { display: flex; align-items: end; gap: 1px; min-height: 0; padding: 3px 3px 0 }
.bars span { flex: 1; border-radius: 2px 2px 0 0; background: var(--team) }
.ruled-out { background: linear-gradient(to top right, transparent calc(50% - 1px), var(--muted-foreground) 50%, transparent calc(50% + 1px)); opacity: 0.7 }
.ruled-out span { opacity: 0.45 }
