.bars { display: flex; align-items: end; gap: 1px; min-height: 0; padding: 3px 3px 0 }
.bars span { flex: 1; border-radius: 2px 2px 0 0; background: var(--team) }
