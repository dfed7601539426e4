.hand {
  --card-width: min(5.6rem, 10.5vh, 100cqw / var(--dealt) - 0.3rem);
  display: flex;
  flex-wrap: wrap;
  align-items: start;
  justify-content: center;
  gap: 0.5rem 0.3rem;
}

button {
  display: block;
  width: auto;
  padding: 0;
  background: none;
  cursor: default;
  animation: deal 0.4s;
}

/* The card rises and its button doesn't, or that would slip out from under the pointer. */
button :global(.tablet) { transition: translate 0.15s; }
.ready:is(:hover, :focus-visible) :global(.tablet) { translate: 0 -0.4rem; }

.ready { cursor: pointer; }
.spent { opacity: 0.6; }

.forecast, .needless {
  display: block;
  width: var(--card-width);
  height: 1.1rem;
  margin-top: 0.15rem;
  color: var(--dim-sand);
  font-size: 0.78rem;
  text-align: center;
  white-space: nowrap;
}

.needless { height: auto; font-style: italic; line-height: 0.95; white-space: normal; }
.wins, .holds { color: var(--gold); font-weight: 700; }
.loses { color: #9fd0ee; font-weight: 700; }

/* On a phone, a large hand takes two even rows. */
@container (max-width: 25rem) {
  .hand {
    --card-width: calc(100cqw / 6 - 0.3rem);
    max-width: calc(100cqw / 6 * var(--row-size));
    margin-inline: auto;
  }
}

@keyframes deal { from { opacity: 0; translate: 0 -2rem; } }
