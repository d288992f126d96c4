@import "stet/look";
@palette { color: #9c4a24; gray: warm; buttons: ink }

:root {
  --paper: #f3ecdc;
  --ink: #2e2620;
  --rule: #d6cab2;
  --serif: "Iowan Old Style", "Palatino Linotype", Palatino, Georgia, serif;
  --font-heading: var(--serif);
  --font-size: 14px;
  --radius: 5px;
}

body { margin: 0; background: var(--paper); }
main { display: grid; grid-template: minmax(0, 1fr) / minmax(0, 1fr) 330px; height: 100dvh; background: var(--paper); }
.toasts { --toasts-inset: auto auto 1.5rem 1.5rem; }

/* The maps */

.maps { position: relative; display: flex; }
figure { display: flex; flex: 1; flex-direction: column; min-width: 0; margin: 0; container-type: inline-size; }
figcaption { margin: 0; padding-top: 10px; font: 16px var(--serif); color: var(--ink); text-align: center; white-space: nowrap; }
figcaption b { margin-right: 0.5em; }

/* Both captions break at the same width, so that the maps stay the same height. */
@container (width < 320px) {
  figcaption { font-size: min(16px, 8cqi); }
  figcaption b { display: block; margin: 0; }
}

.map { position: relative; flex: 1; overflow: hidden; user-select: none; }
.map canvas { position: absolute; width: 100%; height: 100%; touch-action: none; cursor: crosshair; }
.no-gpu { position: absolute; inset: 2rem 2rem auto; }

.ring { position: absolute; aspect-ratio: 1; border: 1.5px dashed var(--ink); border-radius: 50%; opacity: 0.6; pointer-events: none; }

/* Names are measured for their places in src/page/typeface.stet, which has to agree with this. */
.label {
  position: absolute;
  display: grid;
  justify-items: center;
  translate: -50% -50%;
  font: 600 1em / 1.2 var(--serif);
  color: var(--ink);
  text-shadow: 0 0 2px var(--paper), 0 0 3px var(--paper), 0 0 4px var(--paper), 0 0 5px var(--paper);
  white-space: nowrap;
  pointer-events: none;
}
.label :is(b, strong) { font-weight: inherit; }
.label b { letter-spacing: 0.16em; text-transform: uppercase; }
.label strong { padding: 0 0.35em; border-radius: 3px; color: white; background: #b41a29; text-shadow: none; }

/* The panel */

aside {
  display: flex;
  flex-direction: column;
  gap: 14px;
  padding: 18px;
  overflow-y: auto;
  border-left: 1px solid var(--rule);
  background: #faf6ec;
}
aside > * { flex: none; margin: 0; }
.masthead, .way-back { display: flex; align-items: center; justify-content: space-between; gap: 8px; }
.way-back { flex-wrap: wrap; }
.way-back > button { flex: auto; }
.zoom { flex: none; }
.zoom > * { position: static; }
h1 { margin: 0; font-size: 28px; line-height: 1.1; }
h1 span { display: block; font-size: 18px; font-style: italic; font-weight: normal; }
.tools { display: grid; grid-template-columns: minmax(0, 1fr) auto; gap: 6px; }
.tools .segmented { display: flex; width: auto; }
.tools button { flex: auto; flex-direction: column; gap: 2px; height: auto; padding: 4px 6px; line-height: 1.1; }
.tools .segmented button { min-width: 0; }
.tools > button { padding-inline: 10px; }
.tools small { grid-column: 1 / -1; }
.lapse { display: block; margin: 0; padding: 8px 12px; }
.news { min-height: 4.2em; padding-left: 12px; border-left: 3px solid #5b3fa8; font: italic 15px / 1.4 var(--serif); }
.news small { display: block; margin-top: 6px; font: 12px / 1.4 var(--font-sans); }

.kind-road { --kind: #e3a92b; }
.kind-bridge { --kind: #3f86ad; }
.kind-tunnel { --kind: #4a4036; }
.kind-spiral { --kind: #96507a; }
.budget { display: grid; gap: 8px; font-variant-numeric: tabular-nums; }
.budget header { display: flex; align-items: center; justify-content: space-between; }
.budget h2 { margin: 0; font-size: 18px; }
.budget small { display: block; font: 12px var(--font-sans); color: var(--muted-foreground); }
.budget dl { display: grid; grid-template-columns: repeat(auto-fit, minmax(64px, 1fr)); gap: 0; margin: 0; }
.budget dt::before { content: "■ "; color: var(--kind); }
.budget dd { margin: 0; }
.bar { display: flex; height: 10px; overflow: hidden; border-radius: 5px; background: #e6dcc6; }
.bar span { background: var(--kind); transition: width 0.8s; }

aside > .ledger { flex: 1 1 0; min-height: 150px; }
.ledger { --row-background: #faf6ec; --background: #faf6ec; }
.ledger :is(td, th) { height: auto; padding-block: 4px; }

/* The columns give and take, so that nothing is cut off by larger type or a scroll bar. If they
   still don't fit, a wide window wraps the names, and a narrow one scrolls. */
.ledger table { table-layout: auto; min-width: 0; }
.ledger td { max-width: none; }
@media (min-width: 1250px) {
  .ledger td:first-child { white-space: normal; overflow-wrap: anywhere; }
}

.key { display: grid; gap: 6px; font-size: 12px; }
.key p { display: flex; flex-wrap: wrap; justify-content: space-between; margin: 0; }
.key svg { display: inline; margin-right: 4px; vertical-align: middle; fill: none; stroke: var(--ink); }
.key :is(.parapets, .portals) { stroke-width: 2; }
.key .paving { stroke: #fffdf2; stroke-width: 4; }
.key .bore { stroke-width: 1.4; stroke-dasharray: 2.4 1.6; }
.key .tower { fill: #7d4f65; }
.key .casing { stroke-width: 3.6; }
.key .coil { stroke: #fffdf2; stroke-width: 1.7; }
.key .unpaid { stroke: #c81e2e; stroke-width: 2.4; stroke-dasharray: 5 3.5; }
:is(.lane, .byway, .highway)::before { content: ""; display: inline-block; width: 22px; height: 6px; margin-right: 5px; border-block: 1px solid var(--ink); background: var(--paving); }
.lane { --paving: #fffdf2; }
.byway { --paving: #ffd34e; }
.highway { --paving: #ee6a3c; }

.copies { display: flex; flex-wrap: wrap; gap: 4px; }
.copies button { flex: auto; padding-inline: 6px; }

.comparison { display: grid; grid-auto-rows: max-content; gap: 10px; align-content: start; }
.orders { display: flex; flex-wrap: wrap; gap: 4px; }
.orders button { flex: auto; }
.comparison ul { gap: 4px; }
.comparison li { gap: 0; min-height: 0; padding: 0 8px 0 0; font-size: 12px; }

/* Two maps need the whole width, so the panel goes below them. */
@media (orientation: landscape) and (min-height: 560px) {
  .comparing { grid-template: minmax(0, 1fr) max(240px, 30dvh) / minmax(0, 1fr); }
  .comparing aside { flex-direction: row; gap: 32px; border-left: none; border-top: 1px solid var(--rule); }
  .comparing aside > * { flex: 1 1 0; min-width: 0; align-content: start; }
  .comparing .masthead { display: none; }
}

/* Where there's room, the verdict has a column of its own, so that it can't push the outlays down. */
@media (orientation: landscape) and (min-height: 560px) and (min-width: 1250px) {
  .comparing aside > .findings { flex: 2 1 32px; grid-template: max-content 1fr / 1fr 1fr; column-gap: 32px; }
  .comparing aside > .ledger { flex: 0 0 max(380px, 24%); }
  .findings .news { grid-area: 1 / 1 / 3; align-self: start; }
  .findings .budget { align-self: start; }
}

/* A wide window that's too low for that has room at the side for the ledger's third column. */
@media (height < 560px) and (min-width: 1250px) {
  .comparing { grid-template-columns: minmax(0, 1fr) 450px; }
}

@media (orientation: portrait) {
  main { grid-template: auto minmax(0, 1fr) / minmax(0, 1fr); }
  .maps { height: min(80vw, 55dvh); }
  .comparing .maps { flex-direction: column; height: min(170vw, 72dvh); }
  aside { border-left: none; border-top: 1px solid var(--rule); }
  h1 { font-size: 20px; }
  h1 span { display: inline; }
}
