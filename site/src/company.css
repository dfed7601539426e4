.company {
  --height: clamp(4.8rem, min(23cqw, 15.5vh), 10rem);
  display: grid;
  grid-template-columns: minmax(0, 1fr) auto minmax(0, 1fr);
  align-items: end;
  gap: 1cqw;
  padding-inline: 3cqw;
}

.rival { display: flex; align-items: center; height: var(--height); }
.vance { flex-direction: row-reverse; }
.rival svg { flex: none; width: auto; height: 100%; }

.eyes, .nose, .expression { fill: none; stroke: #2a1709; stroke-linecap: round; }
.eyes { stroke-width: 4; transform-origin: 0 48px; animation: blink 6s infinite; }
.vance .eyes { animation-duration: 7.3s; }
.nose { stroke-opacity: 0.5; stroke-width: 1.3; }
.expression { stroke-width: 1.8; transition: d 0.3s 0.5s; }

.remark {
  margin: 0 0 0.8rem;
  padding: 0.3em 0.55em;
  border-radius: 0.8em 0.8em 0.8em 0;
  background: var(--sand);
  color: var(--ink);
  font-size: clamp(0.72rem, 2.5cqw, 1rem);
  font-style: italic;
  line-height: 1.15;
  animation: speak 0.3s 0.7s backwards;
}

.vance .remark { border-radius: 0.8em 0.8em 0; }

.lamp { display: block; width: auto; height: calc(var(--height) * 0.85); filter: drop-shadow(0 -0.3rem 1rem #ffc24d); }
.flame { transform-origin: 25px 51px; animation: flicker 1.7s ease-in-out infinite alternate; }

@keyframes blink { 96%, to { scale: 1; } 98% { scale: 1 0.1; } }
@keyframes flicker { to { scale: 0.9 1.1; rotate: 3deg; } }
@keyframes speak { from { opacity: 0; scale: 0.7; } }
