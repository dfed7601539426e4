.notebook {
  position: relative;
  padding: 0.8rem 1rem 0.8rem 1.3rem;
  border-radius: 0.3rem 0.8rem 0.8rem 0.3rem;
  background: linear-gradient(90deg, #5a3a1540, transparent 0.8rem), var(--paper);
  box-shadow: -0.4rem 0 0 #6b2f1d, 2px 2px 0 #d8caa9, 4px 4px 0 #b5a582, 0 1rem 2rem #0009;
  color: var(--ink);
}

header { display: flex; flex-wrap: wrap; align-items: baseline; gap: 0 0.8rem; margin-bottom: 0.3rem; }
h2 { margin: 0; font-size: 1.35rem; font-style: italic; font-weight: 600; }
.deciphered { margin: 0 auto 0 0; color: var(--pencil); font-size: 0.92rem; }

.leaf { display: flow-root; margin: 0; padding: 0; }

.hint { margin: 0.5rem 0 0; font-size: 0.88rem; font-style: italic; text-align: center; }

.legend {
  display: grid;
  grid-template-columns: repeat(auto-fit, minmax(max(15rem, 40%), 1fr));
  gap: 0.6rem 1.2rem;
  margin: 0;
  padding: 0.4rem 0 0;
  color: var(--pencil);
  font-size: 0.88rem;
  line-height: 1.2;
}

.legend li { display: flex; align-items: center; gap: 0.5rem; margin: 0; }
.legend svg { flex: none; width: 1.5rem; fill: none; stroke: var(--pencil); stroke-width: 1.3; }
.legend :is(circle, .tile) { fill: var(--pencil); }

@media (max-width: 599px) {
  .notebook { margin-inline: 0.4rem 0.2rem; padding-inline: 0.7rem 0.5rem; }
}

/* The legend's drawings keep their paper, as the chart does. */
@media (forced-colors: active) {
  .legend svg { forced-color-adjust: none; background: var(--paper); box-shadow: 0 0 0 2px var(--paper); }
}
