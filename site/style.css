@import "stet/look";

@palette { color: #13703f; gray: warm }

:root { --radius: 0.625rem }

/* The bar at the top. */
.me { display: flex; align-items: center; gap: 0.5rem; color: inherit; line-height: 1.2; text-decoration: none }
.me small { display: block; color: var(--muted-foreground) }

@media (width < 64rem) {
  .me .who { display: none }
}

/* The screens. */
.stack > p { margin-block: 0 }
.alert { max-width: none }
.people { column-gap: 2.5rem; margin-block-start: 1.5rem }
.people li { align-items: center; gap: 0.75rem }
.short-form { max-width: 26rem }
.refusal { display: grid; justify-items: center; gap: 1.5rem; padding: 15vh 1.5rem; text-align: center }
.refusal h1 { max-width: 32rem; font-size: 1.375rem }

/* Signing in. */
.doorway { display: grid; grid-template-columns: 1fr 1fr; min-height: 100dvh }
.doorway > .stack { place-self: center; width: min(27rem, 100%); padding: 1.5rem }
.pitch { display: grid; align-content: center; gap: 1rem; padding: clamp(1.5rem, 6vw, 5rem); background: #0d3b24; color: #d5eadc; font-size: 1.125rem }
.pitch svg { width: 3rem; height: 3rem; color: #f2b544 }
.pitch p { margin: 0; max-width: 28rem }
.pitch .name { color: white; font-size: clamp(1.75rem, 4vw, 3rem); font-weight: 700; letter-spacing: -0.02em; line-height: 1.1 }
.sign-in { width: 100%; max-width: 24rem; margin-inline: auto }
.signed-out { visibility: hidden }
.sign-in-again { width: 26rem; border: 0; background: none; box-shadow: none }
.sign-in-again[open] { display: grid; gap: 1rem }
.sign-in-again > .row { order: -1 }
.sign-in-again::backdrop { background: var(--background) }

@media (width < 48rem) {
  .doorway { grid-template: auto 1fr / 1fr }
  .doorway > .stack { align-self: start }
  .pitch { font-size: 1rem }
}

/* Each team has a color, which still differs from the others for the color-blind. */
.team-agents { --team: light-dark(#0e9384, #1fb5a2) }
.team-merchants { --team: light-dark(#e08700, #d98b12) }
.team-bills { --team: light-dark(#7a5af8, #9b8afb) }
.team-name::before { content: ""; display: inline-block; width: 0.625rem; height: 0.625rem; margin-inline-end: 0.5rem; border-radius: 3px; background: var(--team) }
.bar { display: block; height: 0.5rem; overflow: hidden; border-radius: 1rem; background: var(--secondary) }
.bar > span { display: block; height: 100%; border-radius: inherit; background: var(--team); transition: width 150ms }
