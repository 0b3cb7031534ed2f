@import "stet/look";
@palette { color: #ffc233; gray: cool }

:root { --font-size: 14px; --font-heading: Georgia, "Times New Roman", serif; }
html, body { margin: 0; height: 100%; overflow: hidden; background: #2e2029; }

/* The canvas lies under a grid of panels, and gets the pointer wherever they don't. */
main {
  position: fixed;
  inset: 0;
  display: grid;
  grid-template: "order trace tally" auto ". . ." 1fr "dock dock dock" auto / auto 1fr auto;
  align-items: start;
  gap: 10px;
  padding: 12px;
  user-select: none;
}

canvas { position: absolute; z-index: -1; inset: 0; width: 100%; height: 100%; touch-action: none; }

.panel { min-width: 0; padding: 10px 14px; border-radius: 12px; color: #fdf4e0; background: rgb(18 33 56 / 0.88); }
.panel p { margin: 0; }

.order { grid-area: order; display: grid; grid-template-columns: minmax(0, 1fr) auto; align-items: baseline; width: 27rem; max-width: 100%; }
.order [role=tablist], .order [role=tabpanel] { grid-column: 1 / -1; }
.order h1 { margin: 0; font-size: 1.35rem; font-style: italic; color: #ffd98a; }
.order [role=tablist] { gap: 0; justify-content: space-between; }
.order [role=tab] { flex-direction: column; gap: 0; min-height: 2.6rem; padding: 0 4px; white-space: nowrap; }
.order [role=tabpanel] { margin: 0; padding: 6px 0 0; }
.terms { display: flex; flex-wrap: wrap; gap: 4px 6px; margin: 5px 0 0; padding: 0; list-style: none; font-size: 12px; }
.terms li { margin: 0; padding: 1px 8px; border-radius: 1em; background: rgb(255 255 255 / 0.13); }

.dock { grid-area: dock; display: grid; justify-items: center; gap: 8px; pointer-events: none; }
.controls { display: flex; flex-wrap: wrap; justify-content: center; align-items: center; gap: 8px; pointer-events: auto; }
.controls .primary { min-height: 2.6rem; font-size: 15px; font-weight: 600; }

.earned { display: flex; gap: 2px; height: 11px; font-size: 11px; line-height: 1; }
.tick { color: #6fe3a5; }
.stars, .total { color: #ffd23f; }
.total { font-weight: 600; white-space: nowrap; }

.limits { display: flex; gap: 6px; margin: 6px 0 0; padding: 0; list-style: none; font-size: 12px; line-height: 1.25; font-variant-numeric: tabular-nums; }
.limits li { flex: 1; display: flex; flex-direction: column; margin: 0; padding: 2px 8px; border-radius: 6px; white-space: nowrap; background: rgb(0 0 0 / 0.25); }
.limits .limit { color: #ffd23f; }
.limits b { color: #6fe3a5; }
.limits .over { color: #ff9484; }
.limits .best { color: #7fe3e0; }

.trace { grid-area: trace; justify-self: center; width: 100%; max-width: 44rem; font-variant-numeric: tabular-nums; }
.trace p { display: flex; justify-content: space-between; gap: 1em; }
.trace b { color: #ffd23f; }
.trace .mark, .trace.over b { color: #ff9484; }
.trace svg { display: block; width: 100%; height: 80px; margin-top: 4px; border-radius: 4px; }
.trace svg * { vector-effect: non-scaling-stroke; }
.trace rect { fill: rgb(232 72 58 / 0.5); }
.trace line { stroke: rgb(255 255 255 / 0.25); stroke-dasharray: 3 4; }
.trace .limit { color: #6fe3a5; stroke: #6fe3a5; stroke-dasharray: 8 4; }
.trace .seconds { position: relative; height: 13px; font-size: 11px; line-height: 15px; white-space: nowrap; }
.trace .seconds span { position: absolute; translate: -50% 0; }
.trace polyline { fill: none; stroke: #ffd23f; stroke-width: 2; stroke-linejoin: round; }
.trace .earlier { stroke: rgb(255 255 255 / 0.3); stroke-width: 1.5; }

.tally { grid-area: tally; display: grid; grid-template-columns: 1fr; gap: 4px; margin: 0; font-variant-numeric: tabular-nums; }
.tally div { display: flex; justify-content: space-between; gap: 0 1.5em; }
.tally div:last-child { padding-top: 4px; border-top: 1px solid rgb(255 255 255 / 0.3); }
.tally dt { color: inherit; }
.tally dd { margin: 0; font-weight: 600; color: #7fe3e0; }

.outcome { min-width: min-content; font-size: 15px; text-align: center; }
.outcome:has(.good) { background: #17694a; }
.outcome:has(.bad) { background: #93291f; }
.outcome p { display: inline; }
.outcome .new-best { margin-left: 0.5em; font-weight: 600; white-space: nowrap; color: #ffd23f; }
.outcome .limits b { color: inherit; }
.outcome .star-earned { color: #ffd23f; }
.outcome .star-lost { color: #ffb4a8; }

.wet, .wave-limit {
  position: absolute;
  translate: 0 -50%;
  margin: 0;
  padding: 3px 8px;
  border-radius: 6px;
  font-size: 12px;
  line-height: 1.2;
  white-space: nowrap;
  color: #0a2a40;
  background: #7ff5f0;
  pointer-events: none;
}

.wet b { display: block; font-size: 16px; font-variant-numeric: tabular-nums; }
.wave-limit { z-index: -1; padding: 2px 5px; font-size: 11px; color: #ffd23f; background: #17263c; }
.wave-limit b { display: block; }

canvas.drawing { cursor: crosshair; }
.hint { margin: 0; padding: 3px 12px; border-radius: 1em; text-align: center; color: #fdf4e0; background: rgb(46 32 41 / 0.8); }
.hint b { color: #ff9484; }
.tools { display: flex; gap: 2px; padding: 4px; }
.tools button { flex-direction: column; gap: 3px; height: auto; padding: 6px 9px; font-size: 12px; color: inherit; }
.tools button[aria-pressed=true] { color: #0a2a40; background: #7fe3e0; }
.tools button small { height: 1em; font-size: inherit; line-height: 1; font-style: italic; color: #ffd23f; }
.toasts { --toasts-inset: auto 1rem 9rem auto; }

.forecast { grid-area: trace; justify-self: end; min-width: 16rem; }
.forecast b { color: #ffd23f; }
.key { margin: 6px 0 0; padding: 0; list-style: none; font-size: 12px; }
.key li { display: flex; align-items: center; gap: 8px; margin: 4px 0 0; }
.key li::before { content: ""; width: 18px; border-radius: 6px; }
.key .waterline::before { border-top: 2px dashed #20c0e0; }
.key .center::before { width: 12px; height: 12px; margin: 0 3px; background: #e8483a; }
.key .metacenter::before { height: 5px; background: #22b865; }

/* The report's words wrap before the controls do, since a second row of them would cover the ship. */
@media (min-width: 861px) {
  .launched .controls { flex-wrap: nowrap; }
  .launched .tools { flex: none; }
}

/* A narrow window stacks the panels. */
@media (max-width: 860px) and (orientation: portrait) {
  main { grid-template: "order" auto "tally" auto "trace" auto "." 1fr "dock" auto / minmax(0, 1fr); }
  .order, .forecast { width: 100%; }
  .tally { grid-template-columns: repeat(4, auto); }
  .tally div, .tally div:last-child { flex-direction: column; padding: 0; border: 0; }
  .key { display: flex; flex-wrap: wrap; gap: 0 10px; }
  .wet { padding: 2px 4px; font-size: 9px; }
  .wet b { font-size: 13px; }
}

/* Unless the window is large, parts of the order make way for the drawing board and the launch. */
@media (max-width: 860px), (max-height: 760px) {
  :is(main:has(.drawing), .launched) .brief { display: none; }
}

@media (max-width: 860px), (max-height: 640px) {
  main:has(.drawing) :is(h1, .total, .best) { display: none; }
}

/* A small one gives the ship all the room that it can. */
@media (max-width: 860px), (max-height: 500px) {
  main { gap: 6px; padding: 6px; }
  .panel:not(.tools) { padding: 6px 10px; }
  .order h1 { font-size: 1.1rem; }
  .order [role=tab] { min-height: 2.3rem; padding: 0 2px; font-size: 13px; }
  .order [role=tabpanel] { padding: 0; }
  .launched .order, main:has(.drawing) .tally, .wave-limit span { display: none; }
  .terms, .limits { gap: 4px; font-size: 11px; }
  .limits li { padding: 1px 5px; }
  .outcome { font-size: 13px; }
  .launched .controls .primary { padding: 0 8px; font-size: 13px; }
  .trace svg { height: 52px; }
  .tools button { padding: 4px 6px; }
  .toasts { --toasts-inset: 6px 6px auto auto; }
}

/* An upright phone that's short has little room above the ship. */
@media (max-width: 860px) and (orientation: portrait) and (max-height: 760px) {
  .order [role=tab], .brief, .forecast { font-size: 12px; }
  .tally { justify-content: space-between; }
  .tally div, .tally div:last-child { flex-direction: row; gap: 4px; }
  .tally :is(dt, dd), .key, .hint { font-size: 11px; }
  .key { margin: 0; }
}

/* A narrow one keeps a launch's buttons in one row, under the report. */
@media (max-width: 480px) {
  .launched .controls { gap: 8px 4px; }
  .launched .controls .primary { flex: 1 1 4.5rem; max-width: max-content; white-space: normal; }
  .launched .tools button { padding: 4px 3px; font-size: 11px; }
}

/* On its side, it has the limits beside the rest of the order, and the controls in one row. */
@media (max-height: 500px) {
  .order { grid-template: "tabs total" auto "tabs limits" auto "terms limits" auto / auto auto; column-gap: 6px; align-items: start; width: auto; }
  .order h1, .brief { display: none; }
  .order [role=tablist] { grid-area: tabs; }
  .order [role=tab], .total, .tally :is(dt, dd), .outcome, .hint, .controls .primary { font-size: 12px; }
  .order [role=tab] { padding: 0 clamp(2px, 2vw - 10px, 8px); }
  .order [role=tabpanel] { display: contents; }
  .total { grid-area: total; justify-self: end; line-height: 1.2; }
  .terms { grid-area: terms; }
  .terms li { padding: 1px 5px; }
  .order .limits { grid-area: limits; flex-direction: column; gap: 0; margin: 0; }
  .order .limits li { flex-direction: row; gap: 0 6px; padding: 0; background: none; }
  main:has(.drawing) .order { column-gap: 0; }
  main:has(.drawing) :is([role=tablist], .terms) { display: none; }
  main:has(.drawing) .order .limits li { flex-direction: column; }
  .tally, .tally div { gap: 0 8px; }
  .forecast { min-width: 0; }
  .trace svg { height: 40px; }
  .dock { gap: 4px; }
  .controls { flex-wrap: nowrap; align-items: end; gap: 4px; }
  .controls .primary { min-width: 0; padding: 0 8px; white-space: normal; }
  .tools { flex: none; }
  .tools button { padding: 4px 3px; font-size: 11px; }
}

/* If that row is too short for the report's three figures, the big buttons give way. */
@media (max-height: 500px) and (max-width: 700px) {
  .launched .controls .primary { flex-shrink: 1; }
}
