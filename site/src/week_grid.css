.week-grid { display: grid; grid-template: auto repeat(7, 2.4rem) / auto repeat(24, minmax(0, 1fr)); gap: 3px; user-select: none }
.time { color: var(--muted-foreground); font-size: 0.75rem; font-variant-numeric: tabular-nums; text-align: center }
.day { display: flex; align-items: center; justify-content: space-between; gap: 0.375rem; padding-inline-end: 0.5rem; font-size: 0.8125rem; font-weight: 600 }
.day small { color: var(--muted-foreground); font-weight: 400 }

.hour { display: grid; place-content: stretch; place-items: stretch; min-width: 0; min-height: 0; height: auto; padding: 0; overflow: hidden; border-radius: 5px; background: var(--secondary); cursor: pointer }
.hour:hover { box-shadow: 0 0 0 1px var(--input) }
.hour[aria-pressed=true] { box-shadow: 0 0 0 2px var(--foreground) }
.hour.begun { background: repeating-linear-gradient(135deg, var(--accent) 0 3px, transparent 3px 7px); opacity: 0.6 }

@media (width < 48rem) {
  .week-grid { grid-auto-flow: column; grid-template: auto repeat(24, 1.6rem) / auto repeat(7, minmax(0, 1fr)) }
  .time { align-self: center; padding-inline-end: 0.25rem }
  .day { flex-direction: column; gap: 0; padding: 0 }
}
