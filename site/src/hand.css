.hand {
  --card-width: min(5.6rem, max(10.5vh, 2.5rem), 100cqw / var(--dealt) - 0.3rem);
  display: flex;
  flex-wrap: wrap;
  align-items: start;
  justify-content: center;
  gap: 0.5rem 0.3rem;
}

button {
  display: block;
  width: auto;
  padding: 0;
  border: 0;
  background: none;
  cursor: default;
  animation: deal 0.4s;
}

/* A card is drawn in its new place, and slides in from its old one. A transition wouldn't do, since
   a browser may drop it when the button is moved. Changing the animation's name starts it again. */
.sliding { --from: calc(var(--across) * (100% + 0.3rem)); animation: slide 0.5s ease-in-out; }
.odd-slide .sliding { animation-name: slide-again; }

/* The card rises and its button doesn't, or that would slip out from under the pointer. */
button :global(.tablet) { transition: translate 0.15s; }
.ready:is(:hover, :focus-visible) :global(.tablet) { translate: 0 -0.4rem; }

.ready { cursor: pointer; }
.spent { opacity: 0.6; }

/* Fading into a forced white would wash a card out. */
@media (forced-colors: active) {
  .spent { opacity: 1; filter: brightness(0.7); }
}

/* There's always room for two lines, so that the cards don't move when the words wrap. */
.forecast, .needless {
  display: block;
  width: var(--card-width);
  min-height: 2em;
  margin-top: 0.15rem;
  color: var(--dim-sand);
  font-size: min(0.78rem, var(--card-width) * 0.3);
  line-height: 1;
  text-align: center;
  white-space: normal;
}

.needless { font-style: italic; }
.wins, .holds { color: var(--gold); font-weight: 700; }
.loses { color: #9fd0ee; font-weight: 700; }

/* On a phone, a large hand takes two even rows. */
@container (max-width: 25rem) {
  .hand {
    --card-width: calc(100cqw / 6 - 0.3rem);
    max-width: calc(100cqw / 6 * var(--row-size));
    margin-inline: auto;
  }

  .sliding { --from: calc(var(--phone-across) * (100% + 0.3rem)) calc(var(--phone-down) * (100% + 0.5rem)); }
}

@keyframes deal { from { opacity: 0; translate: 0 -2rem; } }
@keyframes slide { from { translate: var(--from); } }
@keyframes slide-again { from { translate: var(--from); } }
