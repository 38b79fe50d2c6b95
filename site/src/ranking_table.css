.pain { display: inline-block; margin-inline-end: -0.5rem; padding: 0.125rem 0.5rem; border-radius: 5px }
.worst { background: color-mix(in oklab, var(--team) 28%, transparent); font-weight: 600 }
section :global(tr:has([aria-current=true])) { --row-background: var(--selected) }
