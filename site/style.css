@import "stet/look";

@palette { color: #34439b; gray: cool }

:root { --font-heading: "Iowan Old Style", Charter, "Palatino Linotype", Georgia, serif }

.account-link { color: inherit; text-decoration: none; flex-wrap: nowrap }

.sign-in { width: 100%; max-width: 24rem; margin-inline: auto }
.signed-out { visibility: hidden }
.sign-in-again { width: 26rem; border: 0; background: none; box-shadow: none }
.sign-in-again[open] { display: grid; gap: 1rem }
.sign-in-again > .row { order: -1 }
.sign-in-again::backdrop { background: var(--background) }
fieldset[name=code] { display: contents }

/* A main column, and beside it a panel that stays in view. */
.with-aside { display: grid; gap: 2rem; align-items: start }
.with-aside > * { min-width: 0 }

@media (width < 56rem) {
  .with-aside > .if-room { display: none }
  .with-aside > .first-on-phone { order: -1 }
}

@media (width >= 56rem) {
  .with-aside { grid-template-columns: 1fr 25rem }
  .with-aside > aside { position: sticky; top: 5rem }
}

.summary { display: grid; gap: 0.375rem; min-width: 0; overflow-wrap: anywhere }
.summary h3 { font-size: 1.125rem; line-height: 1.3 }
.withdrawn { color: var(--muted-foreground) }
.tags { display: flex; flex-wrap: wrap; align-items: center; gap: 0.25rem 0.75rem; font-size: 0.875rem; color: var(--muted-foreground) }
.short-fields { --column-width: 8rem; --gap: 1rem }
textarea.tall { min-height: 10rem }

.filter-bar { display: grid; grid-template-columns: 1fr auto; gap: 0.5rem }
.summary :is(h2, h3) a { color: inherit; text-decoration: none }
.summary :is(h2, h3) a:hover { color: var(--primary-text); text-decoration: underline }
.tags strong { color: var(--foreground); font-weight: 500 }
.excerpt { display: -webkit-box; -webkit-box-orient: vertical; -webkit-line-clamp: 2; overflow: hidden; font-size: 0.875rem; color: var(--muted-foreground) }
.prose { max-width: 42rem; white-space: pre-line; overflow-wrap: anywhere; line-height: 1.65 }
.back { --gap: 0.25rem; width: fit-content; text-decoration: none }
.person { display: flex; align-items: center; gap: 0.75rem; min-width: 0 }
.person > div { display: grid; min-width: 0; overflow-wrap: anywhere }
.limits { display: grid; grid-template-columns: 1fr auto; gap: 0.5rem 1rem; font-size: 0.875rem }
.limits dt { color: var(--muted-foreground) }
.limits dd { font-weight: 600; text-align: end }

aside .ranked { max-height: calc(100dvh - 20rem); overflow-y: auto }
.ranked.fixed { display: grid; gap: 0.75rem; padding: 0; list-style: none }
.ranked.fixed > li { display: flex; align-items: center; gap: 0.75rem }
.rank { display: grid; flex: none; place-items: center; width: 1.625rem; height: 1.625rem; border-radius: 50%; background: var(--primary); color: var(--primary-foreground); font-size: 0.8125rem; font-weight: 600 }
.entry { display: grid; flex: 1; min-width: 0; line-height: 1.3; overflow-wrap: anywhere }
.entry strong { font-size: 0.875rem; font-weight: 550 }
.entry-buttons { display: flex; flex: none }
.privacy { display: flex; gap: 0.5rem; font-size: 0.8125rem; color: var(--muted-foreground) }
.privacy svg { flex: none; width: 1rem; height: 1rem; margin-top: 0.125rem }
.about { white-space: pre-line; font-size: 0.875rem; color: var(--muted-foreground) }
.more { justify-self: start; font-size: 0.875rem }

.result { padding: clamp(1.25rem, 4vw, 2.25rem) }
.result.placed { border-color: color-mix(in oklab, var(--primary) 35%, var(--border)); background: linear-gradient(120deg, color-mix(in oklab, var(--primary) 12%, var(--card)), var(--card) 75%) }
.eyebrow { font-size: 0.8125rem; font-weight: 600; letter-spacing: 0.06em; text-transform: uppercase; color: var(--primary-text) }
.missed .rank { background: var(--muted); color: var(--muted-foreground) }
.tiles { display: grid; grid-template-columns: repeat(auto-fill, minmax(min(19rem, 100%), 1fr)); gap: 1rem }
.tiles > * { align-content: start }
.seats { display: inline-flex; align-items: center; gap: 0.5rem; font-size: 0.875rem; white-space: nowrap; color: var(--muted-foreground) }
.dots { display: inline-flex; flex-wrap: wrap; gap: 0.1875rem }
.dots i { width: 0.75rem; height: 0.75rem; border: 1.5px solid var(--primary-text); border-radius: 50% }
.dots .taken { background: var(--primary-text) }

.roomy { --gap: 2.5rem }
.roomy > * { --gap: 1rem }
.tick { display: grid; flex: none; place-items: center; width: 1.625rem; height: 1.625rem; border: 1.5px dashed var(--input); border-radius: 50% }
.tick.done { border: 0; background: var(--primary); color: var(--primary-foreground) }
.tick svg { width: 1rem; height: 1rem }
.how { display: grid; grid-template-columns: repeat(auto-fit, minmax(11rem, 1fr)); gap: 1.25rem; padding: 0; list-style: none; counter-reset: step; font-size: 0.875rem; color: var(--muted-foreground) }
.how li { margin: 0; counter-increment: step }
.how li::before { content: counter(step); display: block; font: 1.75rem/1.2 var(--font-heading); color: var(--primary-text) }
.how strong { display: block; color: var(--foreground) }

.card h2 { font-size: 1.25rem }
.card.result h2 { font-size: clamp(1.375rem, 3vw, 1.875rem); line-height: 1.2 }
.bars, .loads { display: grid; gap: 0.625rem; padding: 0; font-size: 0.875rem }
.bars > div { display: grid; grid-template-columns: 5.5rem 1fr; align-items: center }
.bars dd { display: grid; grid-template-columns: 1fr 2rem; align-items: center; text-align: end; font-weight: 600 }
.bars span { overflow: hidden; border-radius: 0.25rem; background: var(--muted) }
.bars i { display: block; height: 1rem; background: var(--primary) }
.bars .unplaced i { background: var(--warning) }
.loads li { display: flex; justify-content: space-between; gap: 1rem; margin: 0 }
.note { margin: 0.25rem 0 0; padding: 0.5rem 0.75rem; border-inline-start: 3px solid var(--primary); border-radius: 0 var(--radius) var(--radius) 0; background: var(--muted); color: inherit; font-size: 0.875rem; font-style: normal; white-space: pre-line }
