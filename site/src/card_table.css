.card-table { container-type: inline-size; position: relative; }

.progress {
  margin: 0;
  color: var(--dim-sand);
  font-size: 0.8rem;
  font-weight: 500;
  letter-spacing: 0.12em;
  text-align: center;
  text-transform: uppercase;
}

.cloth {
  container-type: inline-size;
  position: relative;
  padding: 0 0.4rem 0.9rem;
  border: 0.35rem solid #5d3d20;
  border-radius: 1.6rem;
  background:
    radial-gradient(ellipse 65% 55% at 50% 12%, #ffd98a38, transparent),
    repeating-linear-gradient(45deg, #0000 0 2px, #0000000f 2px 4px),
    #16332f;
  box-shadow: inset 0 0 2.5rem #000a, 0 0 0 1px #8a6236, 0 1rem 2rem #0008;
}

.places { display: grid; grid-template-columns: repeat(3, minmax(0, 1fr)); gap: 0.7rem 1.5cqw; }
.place { display: grid; justify-items: center; gap: 0.7rem; }
p { margin: 0; }

.standing {
  align-content: center;
  width: min(100%, 9.5rem);
  min-height: 3.7rem;
  margin-top: -0.7rem;
  padding: 0.3rem 0.2rem;
  border: 1px solid #8a6236;
  border-radius: 0.5rem;
  background: #271b10;
  box-shadow: 0 0.2rem 0.5rem #0007;
  font-size: min(1rem, 4.2cqw);
  line-height: 1.15;
  text-align: center;
}

.you .standing { border-color: var(--gold); }
.score { margin-left: 0.5em; color: var(--gold); font-size: 0.88em; }
.stake { color: var(--dim-sand); font-size: 0.85em; }

.pips { display: flex; justify-content: center; gap: 3px; margin-top: 0.2rem; }
.pips i { width: 0.6rem; height: 0.6rem; border: 1px solid var(--gold); border-radius: 50%; }
.pips .won { background: var(--gold); transition: background 0.3s 0.5s; }
.pips .extra { border-color: #f07b62; background: #f07b62; animation: appear 0.3s 0.5s both; }

.spot {
  --card-width: clamp(4.4rem, min(19cqw, 11.5vh), 7.5rem);
  display: grid;
  place-items: center;
  height: calc(var(--card-width) * 1.48);
}

.advice { grid-column: 1 / -1; }
.vacant { width: var(--card-width); height: 100%; border: 2px dashed #f1e4c82b; border-radius: 0.8rem; }
.face-down { animation: appear 0.3s; }

.played {
  position: relative;
  border-radius: calc(var(--card-width) * 0.14);
  animation: turn-over 0.45s ease-out;
}

/* A guess keeps clear of the ribbon. */
.played :global(.hunch) { top: 0.9rem; right: -0.8em; }

/* The verdict waits for the last card to be turned over. */
.played::after { content: ""; position: absolute; inset: 0; border-radius: inherit; }
.highest::after { box-shadow: 0 0 0 3px var(--gold), 0 0 2rem 0.3rem #f2c26199; }
.beaten::after { background: #0c1f1c59; }
.highest::after, .beaten::after { animation: fade-in 0.3s 0.5s both; }

.ribbon {
  position: absolute;
  z-index: 1;
  top: -0.6rem;
  left: 50%;
  padding: 0 0.6rem;
  border-radius: 1rem;
  background: var(--gold);
  color: var(--ink);
  font-size: 0.75rem;
  font-weight: 700;
  translate: -50% 0;
  animation: appear 0.3s 0.5s both;
}

.earned { display: grid; text-align: center; animation: appear 0.5s; }
.earned b { color: var(--gold); font-size: 2.8rem; line-height: 1.1; }

@media (forced-colors: active) {
  .played { forced-color-adjust: none; }
  .pips .won { background: CanvasText; }
  .pips .extra { background: Highlight; }
}

@keyframes turn-over { from { transform: perspective(30rem) rotateY(90deg) scale(1.15); } }
@keyframes appear { from { opacity: 0; scale: 0.6; } }
@keyframes fade-in { from { opacity: 0; } }
