@import "stet/look";

@palette { color: #c98a2b; gray: warm }

/* The page is a tent at night, lit by one lamp. Each view's own styles are beside it in src/. */
:root {
  --font-sans: "Iowan Old Style", "Palatino Linotype", Palatino, Georgia, "Liberation Serif", serif;
  --font-heading: var(--font-sans);
  --font-size: 1.0625rem;
  --night: #17120e;
  --sand: #f1e4c8;
  --dim-sand: #c4b392;
  --gold: #f2c261;
  --paper: #f7efdc;
  --ink: #33271b;
  --pencil: #6f604b;
  --graphite: #454a54;
  --red-ink: #b3261e;
}

/* On a large screen, everything grows to fill it. */
html { background: var(--night); font-size: clamp(100%, min(1.05vw, 2.1vh), 160%); }

body {
  min-height: 100dvh;
  background: radial-gradient(ellipse 70% 60% at 24% 24%, #46311c, transparent), var(--night);
  color: var(--sand);
}

.wedge { --pigment: #9c3a1a; --clay: #f2cfa6; --wash: #9c3a1a12; }
.tide { --pigment: #1f5591; --clay: #dbe5e6; --wash: #1f559112; }
.star { --pigment: #2c6335; --clay: #e2e3b4; --wash: #2c633512; }

.page {
  max-width: 100rem;
  margin-inline: auto;
  padding: 0.75rem clamp(0.6rem, 2vw, 2rem) 1.25rem;
  background: none;
  color: var(--sand);
}

button.primary { background: var(--gold); color: var(--ink); font-size: 1rem; font-weight: 700; }
button.primary:hover { background: #ffd985; }

dialog::backdrop { background: #0a0705b3; }

.masthead {
  display: flex;
  flex-wrap: wrap;
  align-items: center;
  gap: 0 0.25rem;
  margin-bottom: 0.75rem;
}

.masthead h1 {
  margin: 0 auto 0 0;
  color: var(--gold);
  font-size: clamp(1.3rem, 2.4vw, 1.9rem);
  font-variant: small-caps;
  font-weight: 500;
  letter-spacing: 0.05em;
}

.tent {
  display: grid;
  grid-template-columns: minmax(0, 43fr) minmax(0, 57fr);
  align-items: start;
  gap: 1.5rem;
}

/* Tables are ruled straight onto whatever they lie on. */
.ledger, .ledger :is(table, thead, tr, th, td) { background: none; box-shadow: none; }
.ledger { border: 0; }
.ledger :is(th, td) { padding: 0.2rem 0.3rem; font-size: 0.95rem; }
.notebook .ledger th { background: var(--paper); }

@media (max-width: 1099px) {
  .page { max-width: 50rem; }
  .tent { grid-template-columns: minmax(0, 1fr); }
}

@media (prefers-reduced-motion: reduce) {
  *, ::before, ::after { animation: none !important; transition: none !important; }
}
