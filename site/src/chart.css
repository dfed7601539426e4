.chart { display: block; width: 100%; overflow: visible; }

/* The chart moves once the cards on the table have been turned over. */
.chart { --settle: 0.8s 0.4s ease-in-out; }

text { dominant-baseline: central; text-anchor: middle; }
.title { fill: var(--pigment); font-size: 15px; font-style: italic; }
.numeral { fill: var(--ink); font-size: 17px; font-weight: 700; }
.lane { fill: var(--wash); }
.rule { stroke: #33271b1c; }

.thread path { stroke: var(--pigment); stroke-width: 1.2; opacity: 0.3; transition: d var(--settle); }

.thread circle {
  fill: var(--pigment);
  fill-opacity: 0;
  opacity: 0.5;
  transition: cx var(--settle), cy var(--settle), fill-opacity var(--settle);
}

.thread .possible { fill-opacity: 1; }
.bead-target { cursor: pointer; }

.line {
  fill: none;
  stroke: var(--ink);
  stroke-opacity: 0.35;
  marker-start: url(#pin);
  marker-end: url(#arrowhead);
  pointer-events: none;
  transition: d var(--settle), stroke 0.4s;
  animation: draw 0.6s 0.5s backwards;
}

marker { overflow: visible; fill: var(--pencil); fill: context-stroke; }
.tie { stroke-dasharray: 5 3; marker-end: url(#pin); }
.newest { stroke: var(--red-ink); stroke-opacity: 1; stroke-width: 1.8; }

.token { cursor: pointer; transition: translate var(--settle), opacity 0.15s; }
.token rect { fill: var(--paper); stroke: #33271b77; stroke-dasharray: 2 2; }
.known rect { fill: var(--pigment); stroke: var(--pigment); stroke-dasharray: none; }
.known :global(.strokes) { stroke: #fff; }
.guessed rect { fill: #fff; stroke: var(--graphite); stroke-dasharray: 5 3; stroke-dashoffset: 2.5; stroke-width: 1.6; }
.in-play rect { filter: drop-shadow(0 0 2px #f0a500) drop-shadow(0 0 4px #f0a500); }

.tag { transition: translate 0.2s; }
.tag rect { fill: #fffd; stroke: var(--graphite); stroke-width: 0.7; }
.tag text { fill: var(--graphite); font-size: 14px; font-style: italic; font-weight: 700; }
.clashing rect { fill: var(--red-ink); stroke: var(--red-ink); }
.clashing text { fill: #fff; }

.faded { opacity: 0.15; }
.token.faded { opacity: 0.4; }
.subject rect { stroke: var(--ink); stroke-width: 3; }
.subject > path, .subject .possible { opacity: 1; }
.mark { fill: var(--ink); font-size: 13px; font-weight: 700; pointer-events: none; }

@keyframes draw { from { opacity: 0; } }

/* A browser that forces its colors leaves the ink as it is, so the chart keeps its paper too. */
@media (forced-colors: active) {
  .chart { forced-color-adjust: none; background: var(--paper); box-shadow: 0 0 0 3px var(--paper); }
}
