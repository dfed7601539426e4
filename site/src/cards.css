.stylus-marks { position: absolute; width: 0; height: 0; }
marker { overflow: visible; fill: var(--pigment); fill: context-stroke; }

.strokes {
  fill: none;
  stroke: var(--pigment);
  stroke-width: 2.1;
  stroke-linecap: round;
  stroke-linejoin: round;
}

.strokes.wedge { stroke-width: 1.7; marker-start: url(#wedge-head); }
.strokes.star { stroke-width: 1.2; marker: url(#star-point); }
.glyph { display: block; width: 100%; height: auto; }

/* Whoever draws a card sets --card-width, and all of its parts scale with that. */
.tablet {
  position: relative;
  display: flex;
  flex-direction: column;
  align-items: center;
  justify-content: space-between;
  width: var(--card-width);
  min-height: calc(var(--card-width) * 1.48);
  padding: 0.5em 0.35em 0.35em;
  border-radius: 0.8em 0.65em 0.85em 0.6em;
  background:
    radial-gradient(circle at 25% 12%, #fff7, transparent 55%),
    radial-gradient(#5a3a1518 0.6px, transparent 1px) 0 0 / 7px 9px,
    var(--clay);
  box-shadow: inset -0.12em -0.18em 0.35em #5a3a1566, 0 0.25em 0.5em #0008;
  color: var(--pigment);
  font-size: calc(var(--card-width) * 0.19);
  line-height: 1.1;
}

.tablet .glyph { width: 74%; filter: drop-shadow(0 1px 0 #fffc); }
.nickname { font-size: clamp(0.72rem, 1em, 1rem); font-style: italic; }

.back { --clay: #96562f; justify-content: center; }
.back svg { width: 90%; fill: none; stroke: #4f2810; stroke-width: 1.3; }

.label {
  display: grid;
  width: 100%;
  padding: 0.1em 0.25em 0.25em;
  border-radius: 0.3em;
  background: #fffaf0cc;
  color: var(--pencil);
  text-align: center;
}

.label.known { background: var(--pigment); color: #fff; }
.worth { font-size: max(0.9rem, 1.25em); font-weight: 700; animation: write 0.5s; }
.gauge { display: flex; gap: 1px; }
.gauge i { flex: 1; height: 0.25em; background: currentColor; opacity: 0.18; }
.gauge .possible { opacity: 1; }

.hunch {
  position: absolute;
  z-index: 1;
  top: -0.35em;
  right: -0.15em;
  padding: 0 0.25em;
  border: 1px dashed var(--graphite);
  background: #fff;
  color: var(--graphite);
  font-size: max(0.8rem, 1em);
  font-style: italic;
  font-weight: 700;
  rotate: 6deg;
}

.hunch.clashing { border-color: #fff; background: var(--red-ink); color: #fff; }

.sign-chip { color: var(--pigment); font-weight: 600; white-space: nowrap; }

.sign-chip .glyph {
  display: inline-block;
  width: 1.6em;
  margin-right: 0.3em;
  padding: 0.1em;
  border-radius: 0.3em;
  background: var(--clay);
  vertical-align: middle;
}

/* Forced colors would take the clay from behind a sign, and the fill from a gauge. */
.tablet, .sign-chip .glyph { forced-color-adjust: none; }

@keyframes write { from { opacity: 0; scale: 1.6; } }
