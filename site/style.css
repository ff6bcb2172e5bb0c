@import "stet/look";

@palette { color: #f0a94b; gray: warm }

:root {
  --font-heading: "Iowan Old Style", "Palatino Linotype", Palatino, Georgia, serif;
  --floor: #191410;
  --panel: #231c16;
  --line: #3d3228;
  --amber: #f0a94b;
  --filled: #6fdc9a;
  background: var(--floor);
}

.mill {
  --background: var(--panel);
  display: flex;
  flex-direction: column;
  min-height: 100dvh;
  background: radial-gradient(60rem 45rem at 32% 48%, #3a2e22, var(--floor));
}

.mill > header {
  display: flex;
  flex-wrap: wrap;
  gap: 0.25rem 0.75rem;
  align-items: center;
  margin: 0;
  padding: 0.4rem 1.25rem;
  min-height: 3.6rem;
  border-bottom: 1px solid var(--line);

  /* Only some logs need a scroll bar. It comes out of the padding, so the log picker holds still. */
  padding-inline-end: calc(1.25rem - (100vw - 100%));
}

hgroup { margin: 0 auto 0 0; }
hgroup h1 { margin: 0; font-size: 1.4rem; line-height: 1.1; color: #f6e3c3; }
hgroup p { margin: 0; font-size: 0.8rem; line-height: 1.2; color: var(--muted-foreground); }
.plan-buttons, .log-picker { display: flex; gap: 0.25rem; align-items: center; }
.plan-buttons.unseen { visibility: hidden; }
#species { width: 5.2rem; text-align: end; white-space: nowrap; }
.log-picker input { width: 3.6rem; text-align: center; }
canvas { display: block; width: 100%; }

/* The bench, where the log is marked out. */

.bench {
  --bench-height: max(100dvh - 3.6rem, 36rem);
  display: grid;
  grid-template-columns: clamp(11rem, 15vw, 14rem) minmax(0, 1fr) clamp(27rem, 41vw, 44rem);
  gap: 1rem;
  width: 100%;
  max-width: 115rem;
  height: var(--bench-height);
  margin-inline: auto;
  padding: 1rem 1.25rem;
}

.supplies { display: grid; gap: 0.6rem; align-content: safe center; overflow-y: auto; }
.orders { display: grid; gap: 0.3rem; }
.orders h2 { margin: 0; font-size: 1.1rem; }
.rack { display: grid; grid-template-columns: repeat(3, minmax(0, 1fr)); gap: 0.3rem; }

.board-source {
  display: grid;
  gap: 0;
  border: 1px solid var(--line);
  border-radius: var(--radius);
  background: var(--panel);
  font-size: 0.8rem;
  line-height: 1.25;
  cursor: grab;
  touch-action: none;
  user-select: none;
}

.board-source:hover { border-color: var(--amber); }
.board-source:focus-visible { outline-offset: -2px; }

.rack button {
  align-content: space-between;
  justify-items: center;
  padding: 0.3rem 0.1rem;
  font-size: 0.7rem;
  text-align: center;
}

.rack svg { width: 100%; max-width: 4rem; height: auto; fill: #e3b87c; }
.rack small { font-size: inherit; color: var(--muted-foreground); }

/* An order stays readable when the saw is full, and keeps its height as a drag changes its words. */
.orders button { grid-template-columns: 1fr auto; gap: 0.1rem 0.3rem; padding: 0.35rem 0.5rem; opacity: 1; }
.orders :is(.terms, .progress) { grid-column: 1 / -1; }
.terms span { display: inline-block; }
.orders .progress { min-height: 2lh; color: var(--muted-foreground); }
.orders .filled { border-color: var(--filled); }
.filled .progress { color: var(--filled); }
.purpose { display: flex; gap: 0.4rem; align-items: center; white-space: nowrap; }
.bonus { align-self: center; color: var(--amber); }

.order-tag {
  display: inline-grid;
  flex: none;
  place-items: center;
  width: 1.15rem;
  height: 1.15rem;
  border-radius: 0.25rem;
  background: var(--amber);
  color: var(--floor);
  font: 700 0.72rem var(--font-sans);
}

.end-view {
  display: grid;
  gap: 0.35rem;
  place-self: center;
  width: min(100%, var(--bench-height) - 4.5rem);
}

#end { touch-action: none; outline: none; }

.slider {
  display: grid;
  grid-template-columns: auto 1fr 3.4rem;
  gap: 0.5rem;
  align-items: center;
}

.slider output { text-align: end; font-variant-numeric: tabular-nums; }

.side-panel {
  container-type: inline-size;
  display: flex;
  flex-direction: column;
  min-height: 0;
  overflow: hidden;
  border: 1px solid var(--line);
  border-radius: 0.75rem;
  background: var(--panel);
}

.long-view .slider { padding: 0 1rem 0.5rem; }
#long { cursor: ew-resize; touch-action: pan-y; }

/* The tools keep to the top, so that they hold still as the words below them change. */
.inspector {
  display: grid;
  gap: 0.35rem;
  align-content: start;
  min-height: 6.4rem;
  padding: 0.4rem 1rem;
  border-block: 1px solid var(--line);
}

.inspector p { margin: 0; }
.inspector .destination { color: var(--filled); }
.inspector .misfit { color: var(--amber); }
.inspector .tools { display: flex; flex-wrap: wrap; gap: 0.25rem; align-items: center; }
.inspector h2 { margin: 0 auto 0 0; font-size: 1.1rem; }
.inspector input { width: 4rem; }

.tally { flex: 1; min-height: 0; border: 0; border-radius: 0; }
.tally tr:not(:hover, :has([aria-current=true])) { --row-background: var(--panel); }
:is(.tally, .help, .old-plan) table { width: 100%; min-width: 0; table-layout: auto; }
.tally td { height: auto; padding-block: 0.3rem; }
.tally :is(th, td):first-child { padding-inline-start: 1rem; }
.tally :is(th, td):last-child { padding-inline-end: 1rem; }
.tally :is(th, td):not(:last-child) { text-align: start; }
.tally th:not(:last-child) button { flex-direction: row; justify-content: start; }
.board-name, .tally .row-link { display: flex; gap: 0.5rem; align-items: center; white-space: normal; }

.disk {
  display: inline-grid;
  flex: none;
  place-items: center;
  width: 1.4rem;
  height: 1.4rem;
  border-radius: 50%;
  background: #f6e3c3;
  color: var(--floor);
  font: 700 0.75rem var(--font-sans);
}

.usable { display: flex; gap: 0.5rem; align-items: center; white-space: nowrap; }
.run-bar { flex: none; width: 6rem; height: auto; }
.run-bar .lost { fill: #f0574a; }
.run-bar .kept { fill: #e3b87c; }
.run-bar circle { fill: #9a4a17; }
.run-bar circle.dead { fill: #120a04; }

.grade {
  padding: 0.1rem 0.5rem;
  border-radius: 1rem;
  color: var(--floor);
  font-size: 0.78rem;
  font-weight: 600;
}

.grade.clear { background: #6fdc9a; }
.grade.select { background: #74c4f5; }
.grade.common { background: #f7dc5c; }
.grade.rustic { background: #c9a0e8; }
.grade.firewood { background: #f0574a; }

.till {
  display: flex;
  gap: 1rem;
  align-items: center;
  justify-content: space-between;
  padding: 0.7rem 1rem;
  border-top: 1px solid var(--line);
}

#total { font: 700 1.9rem/1 var(--font-heading); color: var(--amber); }

.standing { margin-inline-end: auto; line-height: 1.3; }
.standing p { display: flex; flex-wrap: wrap; gap: 0 0.4rem; margin: 0; }
.standing small { color: var(--muted-foreground); }
.stars { color: var(--amber); white-space: nowrap; }
.stars span { color: #574838; }

/* The outfeed, where the lumber is laid out. */

.outfeed { width: 100%; max-width: 84rem; margin-inline: auto; padding: 1rem 1.25rem 3rem; }

.sawing {
  display: grid;
  grid-template-columns: minmax(0, 1fr) 17rem;
  gap: 1.5rem;
  align-items: center;
  margin-bottom: 1rem;
}

.sawing.running { grid-template-columns: minmax(0, 1fr) 0rem; padding-top: 5vh; }
.sawing .skip { grid-column: 1; justify-self: center; }

@media (prefers-reduced-motion: no-preference) {
  .sawing { transition: grid-template-columns 0.5s, padding 0.5s; }
  .receipt, .lumber { animation: arrive 0.6s 0.4s ease-out backwards; }
}

@keyframes arrive {
  from { opacity: 0; translate: 0 1rem; }
}

.receipt {
  display: grid;
  justify-self: end;
  width: 17rem;
  gap: 0.7rem;
  padding: 1.25rem;
  border: 1px solid var(--line);
  border-radius: 0.75rem;
  background: var(--panel);
}

.receipt h2 { margin: 0; font-size: 1.1rem; outline: none; }
.receipt #total { font-size: 3.4rem; }
.receipt dl { display: flex; justify-content: space-between; margin: 0; }
.receipt dl div { display: block; }
.receipt dt { font-size: 0.8rem; color: var(--muted-foreground); }
.receipt dd { margin: 0; font-size: 1.2rem; font-weight: 600; }

.account { display: grid; gap: 0.3rem; margin: 0; padding: 0.6rem 0; border-block: 1px solid var(--line); }
.account li { display: grid; grid-template-columns: 1fr auto; margin: 0; line-height: 1.3; }
.account small { grid-column: 1 / -1; padding-inline-start: 1.55rem; }
.account li:not(.filled) small { color: var(--muted-foreground); }

.lumber > header {
  display: flex;
  flex-wrap: wrap;
  gap: 0.25rem 1rem;
  align-items: center;
  margin: 0 0 0.75rem;
}

.lumber > header :is(h2, p) { margin: 0; }
.lumber > header p { flex: 1 1 16rem; }
.lumber ol { display: grid; gap: 0.35rem; margin: 0; padding: 0; list-style: none; }

.lumber li {
  display: grid;
  grid-template-columns: 17rem minmax(0, 1fr);
  gap: 0.25rem 1rem;
  align-items: center;
  margin: 0;
}

.lumber h3 { display: flex; gap: 0.5rem; align-items: center; margin: 0; font-size: 1rem; }
.lumber h3 .price { margin-inline-start: auto; color: var(--amber); }
.lumber li p { margin: 0.25rem 0 0; font-size: 0.82rem; color: var(--muted-foreground); }

/* The old sawyer's plan. */

.old-sawyer { width: min(62rem, 100vw - 2rem); max-width: none; }
.old-plan { display: grid; grid-template-columns: repeat(2, minmax(0, 1fr)); gap: 0.5rem 1.5rem; align-items: center; }
.old-plan > div { display: grid; grid-template-columns: minmax(0, 1fr); gap: 0.6rem; }
.old-plan p { margin: 0; }
.old-plan :is(th, td) { height: auto; padding: 0.3rem 0.25rem; text-align: start; white-space: nowrap; }

/* The help. */

.help { width: min(44rem, 100vw - 2rem); max-width: none; }
:is(.help, .old-sawyer) header { display: flex; align-items: center; justify-content: space-between; }
.help :is(p, li) { max-width: none; }
.help .shortcuts { display: grid; grid-template-columns: repeat(auto-fit, minmax(14rem, 1fr)); gap: 0 2rem; }

/* Notices keep to the left half of the window, away from the side panel's tools and till. Stet has
   a list of its own, #notices, for such things as full storage. */

.toasts { --toasts-inset: 4rem 50% auto auto; }
#notices { inset: auto 50% 1rem auto; margin: 0; }

/* On a phone or an upright tablet, everything goes in one column. The first screen has the orders,
   the rack, the end, the picked board's tools and the total, so the end gets what the rest leave. */

@media (max-width: 60rem) {
  .mill > header { justify-content: space-between; padding-inline-start: 0.75rem; }
  hgroup { width: 100%; margin-block: 0.25rem; }

  .bench {
    --room-for-end: 100svh - 34rem;
    container-type: inline-size;
    display: flex;
    flex-direction: column;
    gap: 0;
    max-width: 42rem;
    height: auto;
    padding: 0.3rem 0.75rem 0;
  }

  .supplies, .orders { gap: 0.2rem; }
  .orders h2 { display: none; }

  .orders button {
    grid-template-columns: auto minmax(0, 1fr) auto;
    gap: 0 0.4rem;
    padding: 0.1rem 0.4rem;
    font-size: 0.72rem;
  }

  .orders .progress { grid-area: 1 / 2; align-self: center; min-height: 0; height: 1lh; text-align: end; white-space: nowrap; }
  .orders .bonus { grid-area: 1 / 3; }
  .orders .order-tag { height: 0.95rem; }
  .rack { grid-template-columns: repeat(6, minmax(0, 1fr)); gap: 0.2rem; }
  .rack svg { height: 1.3rem; }

  .end-view { gap: 0; justify-items: center; width: 100%; }
  .end-view .slider { width: 100%; }
  #end { width: clamp(17rem, var(--room-for-end), 100%); }

  .side-panel { container-type: normal; display: contents; }
  .side-panel > * { order: 2; background: var(--panel); }
  .side-panel > .inspector { order: 1; }

  /* This is shown below the tools, but the browser would hold it still in their place. */
  .long-view { overflow-anchor: none; }

  .tally { flex: 1 0 auto; width: 100%; margin-inline: 0; padding-inline: 0; }
  .till { position: sticky; bottom: 0; z-index: 3; gap: 0.75rem; }

  /* Notices go over the title, or just above the till once the tools have been scrolled up.
     That goes by classes on .mill, since body:has() would slow every roll. */
  .toasts, #notices {
    --margin: 0.15rem;
    --toasts-inset: var(--margin) 0.5rem auto auto;
    width: min(24rem, 100vw - 1rem);
    max-width: none;
  }

  .tools-high .toasts, .tools-high ~ #notices { --toasts-inset: auto 0.5rem calc(5rem + var(--margin)) auto; }
  .has-notice .toasts { --margin: 2.6rem; }
  #notices { inset: var(--toasts-inset); }
  .toast, #notices { padding: 0.15rem 0.6rem; font-size: 0.78rem; line-height: 1.25; }
  .toast { margin: 0 0 0.15rem; }
  #notices > * { margin-block: 0.15rem; }

  .outfeed { padding-inline: 0.75rem; }
  .sawing, .sawing.running, .lumber li, .old-plan { grid-template-columns: minmax(0, 1fr); }
  .receipt { width: 100%; }
  .lumber ol { gap: 0.9rem; }
}

/* A touch screen's scroll bar takes no room. */
@media (max-width: 60rem) and (pointer: coarse) {
  .mill > header { padding-inline-end: 0.75rem; }
}

@media (max-width: 34rem) {
  .mill > header { gap: 0; padding-block: 0.15rem; }
  .mill > header > button { padding-inline: 0.4rem; font-size: 0.8rem; }
  .mill > header > button svg, hgroup p { display: none; }
  hgroup { width: auto; margin: 0; }
  hgroup h1 { font-size: min(1.1rem, 4.2vw); }
  .log-picker { order: 1; gap: 0.15rem; }
  .plan-buttons { order: 2; gap: 0; }
  :is(.log-picker, .plan-buttons) :is(button, input), .mill > header > button { height: 2.25rem; min-height: 0; }
  :is(.log-picker, .plan-buttons, .tools) button { width: 2.25rem; min-width: 0; padding: 0; }

  /* These words are still there for a screen reader. */
  .plan-buttons span, .rack span { position: absolute; clip-path: inset(50%); }

  .bench { --room-for-end: 100svh - 28.5rem; }
  .inspector { gap: 0.1rem; padding: 0.2rem 0.5rem; }
  .inspector .tools { gap: 0; margin-inline-end: -0.5rem; }
  .inspector h2 { font-size: 0.9rem; }
  .inspector input { width: 2.5rem; margin-inline: 0.1rem; padding-inline: 0.1rem; text-align: center; }
  .inspector p { font-size: 0.78rem; line-height: 1.25; }
  .till { gap: 0.5rem; padding: 0.3rem 0.5rem; }
  .till #total { font-size: 1.6rem; }
  .till .standing { font-size: 0.8rem; line-height: 1.15; }
  .till small { font-size: 0.72rem; }
  .till button { padding-inline: 0.6rem; font-size: 0.9rem; }
  .old-plan table { font-size: 0.8rem; }
}

@container (max-width: 35rem) {
  .run-bar { width: 4.2rem; }
}

@container (max-width: 31rem) {
  .tally table { font-size: 0.8rem; }
  .tally :is(th, td) { padding-inline: 0.25rem; }
  .tally :is(th, td):first-child { padding-inline-start: 0.5rem; }
  .tally :is(th, td):last-child { padding-inline-end: 0.5rem; }
  .tally th svg { display: none; }
  .usable { flex-direction: column; gap: 0.15rem; align-items: start; }
  .run-bar { width: 3.2rem; }
}
