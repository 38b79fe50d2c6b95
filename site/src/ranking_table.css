.pain { display: inline-block; margin-inline-end: -0.5rem; padding: 0.125rem 0.5rem; border-radius: 5px }
.worst { background: color-mix(in oklab, var(--team) 28%, transparent); font-weight: 600 }
section :global(tr:has([aria-current=true])) { --row-background: var(--selected) }
hgroup { flex: 1 1 12rem }

/* Limits add a column, so the headings wrap to leave room for the window. */
@media (width >= 40rem) {
  .limited :global(:is(th, td)) { padding-inline: 0.5rem }
  .limited :global(:is(th, th *)) { white-space: normal }
  .limited :global(th button) { text-align: inherit }
  .limited :global(td.when) { width: 30% }
}

/* On a phone each row is a card, and its five figures go side by side. */
@media (width < 40rem) {
  section :global(tbody tr) { display: grid; grid-template-columns: repeat(5, auto); gap: 0.25rem 0.5rem; padding: 0.625rem 0.5rem }
  section :global(tbody td) { display: grid; grid-template-columns: auto; justify-items: start; gap: 0; width: auto; margin: 0; padding: 0 }
  section :global(tbody td)::before { position: static; width: auto; margin: 0; padding: 0; font-size: 0.75rem }
  section :global(tbody tr)::before, section :global(tbody tr)::after { display: none }
  section :global(td.when) { grid-column: span 4; justify-items: end; font-weight: 600 }
  .limited :global(td.overall) { display: flex; grid-area: 2 / 1 / auto / -1; align-items: baseline; justify-content: start; gap: 0.375rem }
  .pain { margin: 0; padding: 0 0.375rem }
}
