.length { display: flex; align-items: center; gap: 0.625rem; font-weight: 600 }
.length input { width: 4.5rem; height: 2.75rem; font-size: 1.125rem; font-weight: 600 }

.readiness { display: flex; flex-wrap: wrap; gap: 0.375rem 2rem; max-width: none; padding: 0; list-style: none }
.readiness li { display: flex; flex-wrap: wrap; align-items: baseline; gap: 0.125rem 0.5rem; margin: 0 }
.readiness a { color: inherit; font-weight: 600; text-decoration: none }
.readiness a:hover { text-decoration: underline }
.readiness small { color: var(--muted-foreground) }

.ranking { display: grid; grid-template-columns: minmax(0, 1fr); gap: 2rem; margin-block-start: 1.5rem }
aside { outline: none; scroll-margin: 4.5rem }

@media (width >= 68rem) {
  .ranking { grid-template-columns: 21rem minmax(0, 1fr) }
  aside { position: sticky; top: 4.5rem; grid-row: span 2; align-self: start }
}

@media (width < 48rem) {
  .controls { flex: 1 1 100%; align-items: end; justify-content: space-between }
  .length { display: grid; gap: 0.25rem; font-size: 0.8125rem }
  .length input { width: 6rem }
}
