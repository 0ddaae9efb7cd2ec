/* Drawings of a pipe. Blue is what was heard, and yellow is where it overlaps. */
:root {
  --heard: light-dark(#1c6fc4, #5aa9f5);
  --on-heard: light-dark(#fff, #06192b);
  --overlap: #f5b916;
  --on-overlap: #2b1f00;
  --pipe: light-dark(#aeb8c4, #4b5663);
  --section: light-dark(#7449b8, #bb9cf0);
}

.plot { --gutter: 3rem; position: relative; margin-inline-end: .75rem; padding-block: .25rem 1.6rem; font-size: .75rem; font-variant-numeric: tabular-nums; direction: ltr; print-color-adjust: exact }
.plot .backdrop { position: absolute; inset: 0 0 1.35rem var(--gutter) }
.plot .backdrop > *, .track > * { position: absolute; box-sizing: border-box }
.tick { inset-block: 0; border-left: 1px solid var(--border) }
.tick span { position: absolute; top: 100%; translate: -50% .2rem; white-space: nowrap; color: var(--muted-foreground) }
.band { inset-block: 0; min-width: 2px; background: color-mix(in srgb, var(--overlap) 24%, transparent); border-inline: 1px solid var(--overlap) }

.lane { display: grid; grid-template-columns: var(--gutter) 1fr; align-items: center; height: 1.75rem }
.lane-label { color: var(--muted-foreground); font-weight: 600 }
.track { position: relative; height: 100% }
.track > * { top: 50%; translate: 0 -50% }

.between { height: 2px; background: var(--heard); opacity: .35 }
.listener { display: grid; place-items: center; width: 1.15rem; height: 1.15rem; border: 1.5px solid var(--heard); border-radius: 50%; background: var(--card); color: var(--heard); font-size: .65rem; font-style: normal; font-weight: 700; line-height: 1 }
.track > .listener, .track > .found { translate: -50% -50% }

/* A bar only shows its figures if they fit. */
.bar, .shared, .section { display: grid; place-items: center; min-width: 3px; height: 1.15rem; border-radius: 4px; container-type: inline-size; font-weight: 600; line-height: 1; white-space: nowrap }
.bar { background: var(--heard); color: var(--on-heard) }
.shared { background: var(--overlap); color: var(--on-overlap) }
.section { border-inline: 1px solid var(--card); min-width: 5px; background: var(--section); color: var(--on-heard) }
.section span { max-width: 100%; overflow: hidden; text-overflow: ellipsis; line-height: 1.3 }
.whole .bar span { display: none }
@container (width < 5.5rem) { .bar span { display: none } }
@container (width < 3rem) { .shared span, .section span { display: none } }

.track:has(.found) .shared span { display: none }

.odd { --heard: var(--destructive) }
.aside { --heard: var(--input) }
.aside .bar { border: 1.5px dashed var(--heard); background: var(--card); color: var(--muted-foreground) }
.aside .lane-label { text-decoration: line-through }

.lane.pipe { height: 2.5rem }
.pipe .track::before { content: ""; position: absolute; inset: calc(50% - .4rem) 0; border-radius: 3px; background: var(--pipe) }
.permit { min-width: 6px; height: 1.9rem; border: 2.5px solid var(--stage); border-radius: 5px }
.dry { min-width: 4px; height: 1.9rem; border: 1px solid var(--destructive); border-radius: 4px; background: repeating-linear-gradient(135deg, color-mix(in srgb, var(--destructive) 45%, transparent) 0 2px, transparent 2px 6px) }
.found { display: grid; place-items: center; width: 1.5rem; height: 1.5rem; border-radius: 50%; background: var(--heard); color: var(--on-heard); outline: 2px solid var(--card) }
.found svg { width: .9rem; height: .9rem; fill: currentColor }

.diagram h3 { margin: 0 0 -.5rem; color: var(--muted-foreground); font-size: .85rem; font-weight: 500 }
.legend { display: flex; flex-wrap: wrap; gap: .4rem 1.1rem; margin: 0; padding: 0; list-style: none; color: var(--muted-foreground); font-size: .8rem }
.legend li { display: flex; align-items: center; gap: .4rem; margin: 0 }
.legend i:not(.listener) { width: 1.4rem; height: .8rem; border-radius: 3px }
