@import "stet/look";

@palette { color: #b0511f; gray: warm }

:root {
  --radius: 6px;
  --font-size: 15px;
  --font-heading: "Iowan Old Style", "Palatino Linotype", Palatino, Georgia, serif;
  --paper: light-dark(#f7f1e6, #1d1815);
  --panel: light-dark(#fffcf6, #272019);
  --rule: light-dark(#e0d4bf, #43382e);

  /* The drawings lie on a dark bench in either scheme. */
  --bench: #14292c;
  --chalk: #e9f1ec;
  --copper: #d98650;
  --allowance: #8d4c29;
  --patina: #7fd6c2;
}

body { background: var(--paper) }

.page {
  display: grid;
  grid-template-columns: 20.5rem minmax(0, 1fr);
  gap: 1.1rem 1.75rem;
  align-items: start;
  max-width: 100rem;
  margin: 0 auto;
  padding: 1.1rem 1.75rem 3rem;
}

.masthead {
  grid-column: 1 / -1;
  display: flex;
  flex-wrap: wrap;
  gap: 0.75rem 2rem;
  align-items: center;
  justify-content: space-between;
}

.examples { display: flex; flex-wrap: wrap; gap: 0.4rem; align-items: center; font-size: 0.87rem }
.examples button { background: var(--panel); border: 1px solid var(--rule); border-radius: 99px }
.examples button:hover { border-color: var(--primary) }

h1 { font-size: 1.9rem; line-height: 1.15 }

.page > main, .results { display: grid; grid-template-columns: minmax(0, 1fr); gap: 1rem; padding: 0 }
.results[inert] > * { opacity: 0.3; filter: grayscale(1) }
.results[inert] .headline { visibility: hidden }

/* A problem floats over the stale plan, so that nothing moves while a number is half typed. */
.problem { position: sticky; top: 1rem; z-index: 2; align-self: start; grid-area: 1 / 1; box-shadow: 0 6px 24px #0003 }
.results { grid-area: 1 / 1 }

.headline { display: flex; flex-wrap: wrap; gap: 0.75rem 2rem; align-items: center; justify-content: space-between }
.take-away { display: flex; gap: 0.5rem }
.printed-order { display: none }

/* Drawings */

.bench { color: var(--chalk); background: var(--bench); border-radius: 10px; color-scheme: dark; overflow: hidden }
.bench svg[role="img"] { display: block; width: 100%; height: auto }
.bench figure { margin: 0; min-width: 0 }
.bench .zoomable-frame { background: none; border: 0 }
.bench button { background: #ffffff1a; color: var(--chalk) }
.bench button:hover { background: #ffffff30 }

.overview { display: grid; grid-template-columns: minmax(0, 400fr) minmax(0, 640fr) }

.overview figcaption {
  display: flex;
  gap: 1rem;
  align-items: center;
  min-height: 3.25rem;
  margin: 0;
  padding: 0 1.25rem;
  border-top: 1px solid #fff2;
  color: inherit;
  font-size: 0.85rem;
}

.key::before { content: ""; display: inline-block; width: 0.8em; height: 0.8em; margin-right: 0.45em; border-radius: 2px }
.key.net::before { background: var(--copper) }
.key.blank::before { background: var(--allowance) }

.bench :is(polygon, polyline) { stroke-linejoin: round }
.bench text { fill: var(--chalk); font-size: 14px; text-anchor: middle; dominant-baseline: central }
polygon.blank { fill: var(--allowance); stroke: #e9a87c; stroke-width: 0.6 }
polygon.net, rect.wall { fill: var(--copper) }
polygon.hole { fill: var(--bench); stroke: #e9a87c; stroke-width: 0.6 }
.rule { fill: none; stroke: var(--patina); stroke-width: 1.1 }
polygon.sheet { fill: #ffffff14; stroke: #fff5 }
.axis { stroke-dasharray: 10 3 2 3 }
.chord { fill: none; stroke: var(--chalk); stroke-width: 1.5; stroke-dasharray: 4 3 }
.pivot { fill: var(--patina) }
.ray { fill: none; stroke: #0005; stroke-width: 0.6 }
#hole .marks text { fill: #2b1408; stroke: none; font-weight: 600 }
.on-copper { --patina: #2b1408; --chalk: #2b1408; font-weight: 600 }
.marks line { stroke: var(--chalk); stroke-width: 0.6 }
.marks circle { fill: var(--chalk); stroke: var(--bench); stroke-width: 0.8 }
.marks text { font-size: 12px; paint-order: stroke; stroke: var(--bench); stroke-width: 2.5; stroke-linejoin: round }

/* Figures and steps */

.settings { display: grid; grid-template-columns: repeat(auto-fit, minmax(7rem, 1fr)); gap: 0.5rem; margin: 0 }
.settings div { padding: 0.45rem 0.65rem; border-radius: var(--radius); background: var(--paper) }
.settings dt { color: var(--muted-foreground); font-size: 0.8rem }
.settings dd { margin: 0; font-size: 1.15rem; font-weight: 650; white-space: nowrap }

.steps { display: grid; gap: 0.35rem; margin: 0; padding-left: 1.4rem }
.steps li { margin: 0 }
.steps li::marker { color: var(--primary-text); font-weight: 700 }
.steps b { white-space: nowrap }

.note { margin: 0; color: var(--muted-foreground); font-size: 0.85rem }
.numbers { font-size: 0.9rem; font-variant-numeric: tabular-nums }
.numbers :is(td, th) { height: auto; padding: 0.22rem 0.55rem }
.numbers th { white-space: normal }

@media screen and ((width < 38rem) or (52rem <= width < 64rem)) {
  .overview { grid-template-columns: minmax(0, 1fr) }
  .portrait svg[role="img"] { max-height: 22rem }
}

/* On a phone the drawings shrink, so their words grow, and the zoom buttons get a strip of their own. */
@media screen and (width < 38rem) {
  .bench text { font-size: 17px }
  .bench .marks text { font-size: 14px }
  .pieces text { font-size: 21px }
  #sheets .dimension text { font-size: 24px }
  .pieces svg[role="img"] { padding-bottom: 2.25rem }
}

/* A sheet's table has nine columns to fit in. */
@media screen and (width < 32rem) {
  #sheets .numbers :is(td, th) { padding-inline: 0.12rem; font-size: 0.72rem; white-space: normal }
}

@media screen and (width < 52rem) {
  .page { grid-template-columns: minmax(0, 1fr); padding: 1rem 0.85rem 2rem }

  /* In one column, the pictures come before the form, and the cards after it. */
  .page > main, .results { display: contents }
  .masthead, .headline, .overview { order: -1 }
  .problem { position: fixed; inset: 0.5rem 0.5rem auto; grid-area: auto }
  .examples { flex-wrap: nowrap; max-width: 100%; overflow-x: auto; white-space: nowrap }
  .examples button { flex: none }
}

@media print {
  :root {
    --font-size: 12px;
    --paper: white;
    --panel: white;
    --bench: white;
    --chalk: black;
    --copper: #f6dcc8;
    --allowance: #dfa57f;
    --patina: #0b6b5a;
  }

  .page { display: block; padding: 0 }
  .page :is(.order, .examples, .take-away, .masthead p, .portrait figcaption, .bench button) { display: none }
  .printed-order { display: block; margin: 0 }
  polygon:is(.blank, .hole, .sheet) { stroke: black }

  /* A drawing is printed whole, even if it's zoomed in on the screen. */
  .zoomable-frame div { transform: none !important; translate: none !important; scale: none !important; transition: none }
}
