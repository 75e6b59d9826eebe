@import "stet/look";

@palette { color: #34439b; gray: cool }

:root {
  --font-size: 15px;
  --font-heading: "Iowan Old Style", Charter, "Palatino Linotype", Georgia, serif;
}

h2 { font-family: var(--font-heading); font-size: 1.375rem }
main.flow > * + * { margin-block-start: 1.75rem }
.card > *, .stack > *, .summary > *, dd { margin-block: 0 }
.alert, .tags, form.card { max-width: none }
.account-link { flex-wrap: nowrap; color: inherit; text-decoration: none }

/* Signing in */

.welcome { display: grid; gap: 3rem 5rem; align-content: center; align-items: center; max-width: 66rem; min-height: 100dvh; margin-inline: auto; padding: 2rem 1.25rem }
.welcome .pitch h1 { font-size: clamp(2rem, 5vw, 3rem); line-height: 1.1 }
.welcome .pitch > p { font-size: 1.125rem }
.welcome .pitch > svg { width: 3.5rem; height: 3.5rem; stroke-width: 1.25; color: var(--primary-text) }
.sign-in { width: 100%; max-width: 24rem; margin-inline: auto }
.signed-out { visibility: hidden }
.sign-in-again { width: 26rem; border: 0; background: none; box-shadow: none }
.sign-in-again[open] { display: grid; gap: 1rem }
.sign-in-again > .row { order: -1 }
.sign-in-again::backdrop { background: var(--background) }
fieldset[name=code] { display: contents }

@media (width >= 56rem) {
  .welcome { grid-template-columns: 1fr 24rem }
  .welcome > :last-child { grid-column: 1 / -1 }
}

/* A main column, and beside it a panel that stays in view */

.with-aside { display: grid; gap: 2rem 2.5rem; align-items: start }
.with-aside > * { min-width: 0 }
.roomy { --gap: 2.5rem }
.roomy > * { --gap: 1rem }

@media (width < 56rem) {
  .with-aside > .if-room { display: none }
  .with-aside > .first-on-phone { order: -1 }
  aside .ranked { max-height: 55dvh; overflow-y: auto }
}

@media (width >= 56rem) {
  .with-aside { grid-template-columns: 1fr 26rem }
  .with-aside > aside { position: sticky; top: 5rem }
  aside .ranked { max-height: max(12rem, 100dvh - 18rem); overflow-y: auto }
}

/* Rows about a project or a person */

.list > li { padding-block: 1rem }
.list > li > :is(button, .button, .badge) { align-self: start }
.list > li > .row { flex-wrap: wrap; max-width: 100% }
.summary { display: grid; gap: 0.375rem; min-width: 0; overflow-wrap: anywhere }
.summary h3 { font-size: 1.0625rem; line-height: 1.5; text-wrap: wrap }
.summary :is(h2, h3) a { color: inherit; text-decoration: none }
.summary :is(h2, h3) a:hover { color: var(--primary-text); text-decoration: underline }
.withdrawn { color: var(--muted-foreground) }
.tags { display: flex; flex-wrap: wrap; align-items: center; gap: 0.25rem 0.75rem; font-size: 0.875rem; color: var(--muted-foreground) }
.tags strong { font-weight: 500 }
.tags strong:not(.warning) { color: var(--foreground) }
.about, .excerpt { font-size: 0.875rem; color: var(--muted-foreground) }
.about { white-space: pre-line }
.excerpt { display: -webkit-box; -webkit-box-orient: vertical; -webkit-line-clamp: 2; overflow: hidden }
.more { justify-self: start; font-size: 0.875rem }
.note { padding: 0.5rem 0.75rem; border-inline-start: 3px solid var(--primary); background: var(--muted); font-size: 0.875rem; white-space: pre-line; color: inherit }
.listed strong { padding: 0.125rem 0.5rem; border-radius: var(--radius); background: var(--muted) }
.applicants > h2, .others > h2 { margin-block: 1rem 0.5rem }
.candidates > li { align-items: start; column-gap: 0.75rem }
.filter-bar { display: grid; grid-template-columns: 1fr auto; gap: 0.5rem }
.person { display: flex; align-items: center; gap: 0.75rem; min-width: 0 }
.person > div { display: grid; min-width: 0; overflow-wrap: anywhere }

/* One project */

.back { --gap: 0.25rem; width: fit-content; text-decoration: none }
.prose { max-width: 42rem; line-height: 1.65; white-space: pre-line; overflow-wrap: anywhere }
.limits { display: grid; grid-template-columns: 1fr auto; align-items: baseline; gap: 0.5rem 1rem }
.limits dt { margin: 0; font-size: 0.875rem }
.limits dd { font-weight: 600; text-align: end }
.limits .places-left { margin-inline-start: 0.5rem }
.places-left { width: fit-content }
.short-fields { --column-width: 8rem; --gap: 1rem }
textarea.tall { min-height: 10rem }

/* A ranked list */

.ranked.fixed { display: grid; gap: 0.5rem; padding: 0; list-style: none }
.ranked.fixed > li { display: flex; align-items: center; margin: 0 }
.rank { display: grid; flex: none; place-items: center; width: 1.625rem; height: 1.625rem; border-radius: 50%; background: var(--primary); font-size: 0.8125rem; font-weight: 600; color: var(--primary-foreground) }
.entry { display: grid; flex: 1; min-width: 0; padding-block: 0.25rem; padding-inline-start: 0.5rem; line-height: 1.3; overflow-wrap: anywhere }
.entry strong { font-size: 0.875rem; font-weight: 550 }
.entry-buttons { display: flex; flex: none }
.privacy { display: flex; gap: 0.5rem; font-size: 0.8125rem; color: var(--muted-foreground) }
.privacy svg { flex: none; width: 1rem; height: 1rem; margin-block-start: 0.125rem }

/* What's left to do */

.steps { display: grid; grid-template-columns: repeat(auto-fit, minmax(min(17rem, 100%), 1fr)); gap: 1rem; max-width: none; padding: 0 }
.steps > li { display: flex; gap: 0.75rem; margin: 0 }
.steps .summary { grid-template-rows: auto 1fr auto; justify-items: start }
.steps .button { margin-block-start: 0.25rem }
.tick { display: grid; flex: none; place-items: center; width: 1.625rem; height: 1.625rem; border: 1.5px dashed var(--input); border-radius: 50% }
.tick.done { border: 0; background: var(--primary); color: var(--primary-foreground) }
.tick svg { width: 1rem; height: 1rem }
.how { display: grid; grid-template-columns: repeat(auto-fit, minmax(11rem, 1fr)); gap: 1.25rem; max-width: none; padding: 0; font-size: 0.875rem; list-style: none; color: var(--muted-foreground); counter-reset: step }
.how li { margin: 0; counter-increment: step }
.how li::before { content: counter(step); display: block; font: 1.75rem/1.2 var(--font-heading); color: var(--primary-text) }
.how strong { display: block; color: var(--foreground) }

/* Opening a round */

.kinds small.muted { margin-block: -0.625rem 0.25rem; padding-inline-start: 1.625rem }

/* Reminders */

.recipients { max-height: 45dvh; overflow-y: auto }
.recipients > li { flex-wrap: nowrap; align-items: center; padding-block: 0.5rem }
.recipients > li > .muted { flex: none; font-size: 0.875rem }

/* Results */

.result { padding: clamp(1.25rem, 4vw, 2.25rem) }
.result h2 { font-size: clamp(1.5rem, 3vw, 2.125rem); line-height: 1.2 }
.result.placed { border-color: color-mix(in oklab, var(--primary) 35%, var(--border)); background: color-mix(in oklab, var(--primary) 6%, var(--card)) }
.eyebrow { font-weight: 600; color: var(--primary-text) }
.missed .rank { background: var(--muted); color: var(--muted-foreground) }
.tiles { display: grid; grid-template-columns: repeat(auto-fill, minmax(min(19rem, 100%), 1fr)); gap: 1rem }
.tiles > * { align-content: start }
.seats { display: inline-flex; align-items: center; gap: 0.5rem; font-size: 0.875rem; white-space: nowrap; color: var(--muted-foreground) }
.dots { display: inline-flex; flex-wrap: wrap; gap: 0.1875rem }
.dots i { width: 0.75rem; height: 0.75rem; border: 1.5px solid var(--primary-text); border-radius: 50% }
.dots .taken { background: var(--primary-text) }
.bars, .loads { display: grid; gap: 0.625rem; padding: 0; font-size: 0.875rem }
.bars > div { display: grid; grid-template-columns: 5.5rem 1fr; align-items: center }
.bars dt { margin: 0 }
.bars dd { display: grid; grid-template-columns: 1fr 2rem; align-items: center; font-weight: 600; text-align: end }
.bars span { overflow: hidden; border-radius: 0.25rem; background: var(--muted) }
.bars i { display: block; height: 1rem; background: var(--primary) }
.bars .unplaced i { background: var(--muted-foreground) }
.loads { max-height: 18rem; overflow-y: auto }
.loads li { display: flex; justify-content: space-between; gap: 1rem; margin: 0 }
