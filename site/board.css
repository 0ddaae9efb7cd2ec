/* The board */

.tallies { display: grid; grid-template-columns: repeat(4, 1fr); gap: 1px; overflow: hidden; border: 1px solid var(--border); border-radius: calc(var(--radius) * 1.5); background: var(--border) }
.tallies > div { display: flex; flex-direction: column-reverse; justify-content: flex-end; padding: .75rem 1.1rem; background: var(--card) }
.tallies dt { color: var(--muted-foreground); font-size: .9rem; font-weight: 400 }
.tallies dd { margin: 0; color: var(--stage-text); font-size: 1.9rem; font-weight: 700; line-height: 1.2 }
@media (max-width: 40rem) {
  .tallies { grid-template-columns: 1fr 1fr }
  .tallies dd { font-size: 1.4rem }
}

.board { display: grid; grid-template-columns: repeat(auto-fill, minmax(min(20rem, 100%), 1fr)); gap: 1rem; margin-top: 1rem; padding: 0; list-style: none }
.leak-card { position: relative; display: grid; grid-template-rows: 1fr; gap: .6rem; margin: 0; border-inline-start: 6px solid var(--stage); background: var(--stage-soft, var(--card)); overflow-wrap: anywhere }
.leak-card:hover { outline: 2px solid var(--stage); outline-offset: -1px }
.leak-card p { margin: 0 }
.leak-card h2 { font-size: 1.15rem }

/* The street's link covers its whole card. */
.leak-card h2 a { color: inherit; text-decoration: none }
.leak-card h2 a::after { content: ""; position: absolute; inset: 0; z-index: 1 }

.state, .counts { display: flex; flex-wrap: wrap; justify-content: space-between; gap: 0 .75rem; font-variant-numeric: tabular-nums }
.state strong { color: var(--stage-text) }
.state span { font-weight: 600 }
.stage-on_hold .state span { text-decoration: line-through }
.counts { color: var(--muted-foreground); font-size: .85rem }

.strip { --gutter: .25rem }
.strip .lane.pipe { height: 1.5rem }
.strip .shared { min-width: 5px; height: 1.5rem }
