/* One leak's screen */

.verdict { border-inline-start: 6px solid var(--stage); background: var(--stage-soft, var(--card)) }
.verdict > hgroup h2 { font-size: 1.4rem }
.leak:not(.stage-listening) .verdict > hgroup h2 { color: var(--stage-text) }
.verdict .figure { margin-block: .25rem; color: var(--foreground); font-size: clamp(1.75rem, 8vw, 2.5rem); font-weight: 700; line-height: 1.15; font-variant-numeric: tabular-nums }
.verdict > hgroup .marks strong { font-size: 1.15rem }
.stage-on_hold .figure { text-decoration: line-through; text-decoration-color: var(--stage) }
.dig-buttons:empty { display: none }
.dig-buttons button, .reading-form > button, .reading-form .input { min-height: 2.5rem }

.checks { display: grid; grid-template-columns: 1fr 1fr; gap: .5rem; margin: 0; padding: 0; list-style: none }
.checks li { display: grid; grid-template-columns: auto 1fr; gap: 0 .4rem; align-items: center; margin: 0; padding: .7rem .8rem; border: 1px dashed var(--input); border-radius: var(--radius); background: var(--card) }
.checks svg { color: var(--muted-foreground) }
.checks .met { border: 1px solid var(--border) }
.checks .met svg { color: var(--primary-text) }
.checks div { grid-column: 1 / -1; display: flex; flex-wrap: wrap; align-items: baseline; gap: 0 .5rem }
.checks .remark { font-variant-numeric: tabular-nums; white-space: nowrap }
.checks strong { font-size: 1.35rem; font-variant-numeric: tabular-nums; white-space: nowrap }
.checks small { grid-column: 1 / -1; color: var(--muted-foreground) }

.readings { --row-background: var(--card) }
.readings small { display: block; font-weight: 400 }
.readings small:not(.warning) { color: var(--muted-foreground) }
.readings .note { font-style: italic; overflow-wrap: anywhere }
.readings td { font-variant-numeric: tabular-nums }
.readings .badge { margin-inline-start: .5rem }
.tap-tests time { white-space: nowrap }
.result button { margin-top: .25rem }
.range.aside strong, .result.aside strong { color: var(--muted-foreground); font-weight: 400; text-decoration: line-through }

.reading-form > button { width: 100% }
.preview { display: grid; gap: .5rem }
.preview:empty { display: none }

.facts { display: grid; gap: .5rem; margin: 0 }
.facts > div { display: flex; align-items: baseline; justify-content: space-between; gap: 1rem }
.facts dt { color: var(--muted-foreground); font-weight: 400 }
.facts dd { margin: 0; font-weight: 600; font-variant-numeric: tabular-nums }
h3:has(+ .sections) { margin: 0 0 -.5rem; font-size: .9rem }
.sections dt { overflow-wrap: anywhere }
.sections dd { white-space: nowrap }

.history { margin: 0; padding: 0; list-style: none; overflow-wrap: anywhere }
.history li { position: relative; display: grid; margin: 0 0 0 .25rem; padding: 0 0 .85rem 1rem; border-left: 2px solid var(--border) }
.history li:last-child { padding-bottom: 0; border-color: transparent }
.history li::before { content: ""; position: absolute; top: 0; left: -6px; width: 10px; height: 10px; border-radius: 50%; background: var(--input) }
.history li:first-child::before { background: var(--stage) }
.history p { margin: -.3rem 0 0; line-height: 1.35 }
.history small { color: var(--muted-foreground) }

/* In one column, the form comes straight after the verdict, since that's what the crew came for. */
@media (max-width: 60rem) {
  .leak .with-sidebar > .stack { display: contents }
  .verdict { order: -2 }
  .reading-form { order: -1 }
}

@media (max-width: 40rem) {
  .checks { grid-template-columns: 1fr; gap: .35rem }
  .checks li { grid-template-columns: auto 1fr auto; padding-block: .4rem }
  .checks svg { grid-row: 1 / 3 }
  .checks div { grid-area: 1 / 3 / 3; flex-direction: column; align-items: end }
  .checks strong { font-size: 1.05rem }
  .checks .remark { font-size: .85rem }
  .checks small { grid-area: 2 / 2 }
  .dig-buttons > button { flex: 1 1 100% }
}
