.primer {
  display: grid;
  grid-template-columns: repeat(3, 1fr);
  gap: 4cqw;
  margin: 0;
  padding: 0 3cqw;
  color: var(--dim-sand);
  font-size: clamp(0.8rem, 2.9cqw, 1.1rem);
  line-height: 1.2;
  list-style: none;
  text-align: center;
}

.primer li { margin: 0; }
.primer b { display: block; color: var(--gold); font-size: 1.5em; font-variant: small-caps; font-weight: 500; }
.primer b::after { content: ""; display: block; width: 2rem; margin: 0.3rem auto; border-top: 1px solid; }

.odds { display: grid; grid-template-rows: minmax(0, 1fr) auto; width: min(92%, 24rem); height: 100%; margin: 0; }
.odds ol { display: flex; gap: 0.3rem; margin: 0; padding: 0; }
.odds li { display: flex; flex: 1; flex-direction: column-reverse; margin: 0; line-height: 1.25; text-align: center; }
.odds i { min-height: 1px; border-radius: 3px 3px 0 0; background: #f1e4c855; }
.odds :is(span, figcaption) { margin: 0; color: var(--dim-sand); font-size: 0.78rem; text-align: center; }

@media (forced-colors: active) {
  .odds i { background: CanvasText; }
}

.how-to-play { width: min(50rem, 100vw - 1.5rem); max-width: none; background: var(--paper); color: var(--ink); }
.how-to-play h2 { outline: none; }
.how-to-play :is(p, ol) { line-height: 1.35; }
