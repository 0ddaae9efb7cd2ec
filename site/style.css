@import "stet/look";
@import "./plot.css";

/* The build works out the page's colors, for day and night, from this water-main blue. */
@palette { color: #0b63b6; gray: cool }

:root { --radius: 10px }

/* The frame */
.shell > header .brand svg { color: var(--primary-text) }
.me { display: flex; align-items: center; gap: .5rem; color: inherit; text-decoration: none; line-height: 1.2 }
.me small { display: block; color: var(--muted-foreground); text-transform: capitalize }

.with-sidebar { display: grid; grid-template-columns: minmax(0, 1fr) 21rem; gap: 1.5rem; align-items: start }
.with-sidebar > * { min-width: 0 }
@media (max-width: 60rem) { .with-sidebar { grid-template-columns: minmax(0, 1fr) } }

.card h2 { margin: 0; font-size: 1.05rem }
.pair { display: grid; grid-template-columns: repeat(2, minmax(0, 1fr)); gap: 1rem; align-items: start }
.facts { display: grid; gap: .5rem; margin: 0 }
.facts > div { display: flex; justify-content: space-between; gap: 1rem }
.facts dt { color: var(--muted-foreground); font-weight: 400 }
.facts dd { margin: 0; font-weight: 600; font-variant-numeric: tabular-nums }
.people li { flex-wrap: wrap }

/* Whether the crew may dig */
.verdict > hgroup h2 { font-size: 1.35rem }
.verdict .figure { margin-block: .25rem; color: var(--foreground); font-size: 2.25rem; font-weight: 700; line-height: 1.15; font-variant-numeric: tabular-nums }
.dig-buttons:empty { display: none }
.checks { display: grid; grid-template-columns: 1fr 1.5fr 1fr; gap: .75rem; margin: 0; padding: 0; list-style: none }
.checks li { display: grid; grid-template-columns: auto 1fr; gap: .1rem .4rem; align-items: center; align-content: start; padding: .75rem; border-radius: var(--radius); background: var(--secondary); color: var(--muted-foreground) }
.checks .met { background: var(--success-soft); color: var(--success) }
.checks strong { grid-column: 1 / -1; color: var(--foreground); font-size: 1.4rem; font-variant-numeric: tabular-nums }
.checks small { grid-column: 1 / -1; color: var(--muted-foreground) }

/* Readings */
.readings small { display: block; font-weight: 400 }
.readings small:not(.warning) { color: var(--muted-foreground) }
.readings td { font-variant-numeric: tabular-nums }
.readings .badge { margin-inline-start: .5rem }
.range.aside strong { color: var(--muted-foreground); font-weight: 400; text-decoration: line-through }
.preview:empty { display: none }

/* Signing in */
.sign-in { width: 100%; max-width: 24rem; margin-inline: auto }
.signed-out { visibility: hidden }
.sign-in-again { width: 26rem; border: 0; background: none; box-shadow: none }
.sign-in-again[open] { display: grid; gap: 1rem }
.sign-in-again > .row { order: -1 }
.sign-in-again::backdrop { background: var(--background) }
fieldset[name=code] { display: contents }
