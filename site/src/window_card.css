.window h2 { font-size: 1.25rem; letter-spacing: -0.02em }
.window > :global(button) { width: 100%; min-height: 2.5rem }
.verdict { max-width: none; padding-block-start: 1rem; border-block-start: 1px solid var(--border); color: var(--muted-foreground) }
.pains { display: grid; grid-template-columns: repeat(auto-fit, minmax(min(13rem, 100%), 1fr)); gap: 1rem 2rem; max-width: none; padding: 0; list-style: none }
.pains li { display: grid; align-content: start; gap: 0.3rem; margin: 0 }
.pains div { display: flex; align-items: baseline; gap: 0.5rem }
.pains strong { margin-inline-start: auto; font-size: 1.25rem; font-variant-numeric: tabular-nums }
.pains small { color: var(--muted-foreground); overflow-wrap: anywhere }
.pains small.warning { color: var(--warning) }

.rival { display: grid; gap: 0.5rem; padding-block-start: 0.75rem; border-block-start: 1px solid var(--border) }
.rival h3 { margin: 0; font-size: 0.9375rem }
.rival h3 small { display: block; color: var(--muted-foreground); font-weight: 400 }
.rival .pains { row-gap: 0.375rem; margin: 0; font-size: 0.8125rem }
.rival .pains li { gap: 0.125rem }
.rival .pains strong { font-size: inherit }
