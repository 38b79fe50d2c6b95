.heat { display: grid; place-content: center; background: color-mix(in oklab, var(--team) var(--heat), var(--background)); font-size: 0.8125rem; font-variant-numeric: tabular-nums; font-weight: 500 }
.reasons li { flex-wrap: nowrap; align-items: center; overflow-wrap: anywhere }
.reasons .bar { flex: none; width: 25% }
.reasons strong { flex: none; width: 3rem; text-align: end }
.reasons small { white-space: normal }

@media (width < 48rem) {
  .reasons .bar { display: none }
}
