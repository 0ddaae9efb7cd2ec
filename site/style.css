@import "stet/look";
@import "./plot.css";
@import "./board.css";
@import "./leak.css";

/* The build works out the page's colors, for day and night, from this water-main blue. */
@palette { color: #0b63b6; gray: cool }

:root { --radius: 8px; --font-size: 15px }

/* The frame */
html, body { background: light-dark(var(--secondary), var(--background)) }
.shell > header { background: var(--card) }
.me { display: flex; align-items: center; gap: .5rem; color: inherit; text-decoration: none; line-height: 1.2 }
.me small { display: block; color: var(--muted-foreground); text-transform: capitalize }

.with-sidebar { display: grid; grid-template-columns: minmax(0, 1fr) 21rem; gap: 1rem; align-items: start }
@media (max-width: 60rem) { .with-sidebar { grid-template-columns: minmax(0, 1fr) } }

main { overflow-wrap: break-word }
.card h2 { margin: 0; font-size: 1.05rem }
.single-form { width: 100%; max-width: 36rem; margin-inline: auto }
.outlined { width: auto; border: 1px solid var(--input); background: var(--card) }
.people li { flex-wrap: wrap; align-items: center; gap: .5rem .75rem }
.people li > div { flex: 1 1 15rem }

/* Each stage has one color everywhere. Green only ever means that the crew may dig. */
.stage-listening, .stage-closed { --stage: var(--input); --stage-text: var(--muted-foreground) }
.stage-ready { --stage: var(--ring); --stage-text: var(--primary-text) }
.stage-disputed, .stage-wrong_speed { --stage: var(--warning-mark); --stage-text: var(--warning) }
.stage-cleared { --stage: var(--success-mark); --stage-text: var(--success); --stage-soft: var(--success-soft) }
.stage-on_hold { --stage: var(--destructive); --stage-text: var(--destructive); --stage-soft: var(--destructive-soft) }

/* The marks are what the crew paints by. */
.verdict .marks strong, .leak-card .marks strong { color: var(--foreground); font-variant-numeric: tabular-nums }
.marks small { display: block }
.quantity { white-space: nowrap }

/* A screen that has lost touch with the server loses its colors too. */
.stale { position: sticky; top: 0; z-index: 20; padding: .6rem 1rem; background: var(--overlap); color: var(--on-overlap); font-weight: 600; text-align: center }
.stale p { margin: 0 }
.stale small { font-weight: 400 }
.stale svg { margin-inline-end: .5rem }
.stale ~ main .stage-cleared, .stale ~ main.stage-cleared .verdict { filter: grayscale(1) }

/* Forms. The choices are large enough for a gloved thumb. */
.pair { display: grid; grid-template-columns: repeat(2, minmax(0, 1fr)); gap: .75rem; align-items: start }
.section-fields { padding: .75rem; border: 1px solid var(--border); border-radius: var(--radius) }
.section-fields > strong { align-self: center }
.section-fields > button { justify-self: end }
.choices { display: grid; grid-template-columns: 1fr 1fr; gap: 0 .4rem }
.choices label { display: flex; align-items: center; justify-content: center; gap: .5rem; min-height: 2.5rem; margin: 0; border: 1px solid var(--input); border-radius: var(--radius); font-weight: 600; cursor: pointer }
.choices label:has(:checked) { border-color: var(--ring); background: var(--selected) }
.choices input { margin: 0 }
.choices > .field-error { grid-column: 1 / -1; order: 1 }

/* Stet draws these messages, which can end with a unit. Even lines never leave that by itself. */
dialog :is(.field-error, .form-error) { text-wrap: balance }

/* Signing in */
.welcome { display: grid; grid-template-columns: repeat(auto-fit, minmax(min(20rem, 100%), 1fr)); gap: 2rem 4rem; place-content: center; align-items: center; max-width: 60rem; min-height: 100dvh; margin-inline: auto; padding: 1.5rem }
.welcome h1 { display: flex; align-items: center; gap: .6rem; font-size: clamp(1.75rem, 7vw, 2.5rem) }
.welcome h1 svg { color: var(--primary-text) }
.welcome hgroup p { font-size: 1.1rem }
.sign-in { width: 100%; max-width: 24rem; margin-inline: auto }
.signed-out { visibility: hidden }
.sign-in-again { width: 26rem; border: 0; background: none; box-shadow: none }
.sign-in-again[open] { display: grid; gap: 1rem }
.sign-in-again > .row { order: -1 }
.sign-in-again::backdrop { background: var(--background) }
