/* Its height is the same in every phase, so that the hand doesn't jump about, unless there's much
   news of guesses. */
.prompt {
  display: grid;
  align-content: center;
  justify-items: center;
  gap: 0.45rem;
  min-height: 7.9rem;
  padding-block: 0.4rem;
  outline: none;
  text-align: center;
}

h3 { margin: 0; color: #fff5df; font-size: 1.15rem; font-weight: 600; }
p { max-width: 28rem; margin: 0.1rem auto 0; color: var(--dim-sand); font-size: 0.92rem; line-height: 1.25; }

.settled { color: var(--gold); font-style: italic; }

.wagers { display: flex; flex-wrap: wrap; justify-content: center; gap: min(0.45rem, 1cqw); }

.wagers button {
  width: min(2.6rem, 11.5cqw);
  height: min(2.6rem, 11.5cqw);
  min-width: 0;
  min-height: 0;
  padding: 0;
  border: 0;
  border-radius: 50%;
  background: radial-gradient(circle at 35% 28%, #ffe7a8, #d39a35);
  box-shadow: inset 0 0 0 3px #8a5a1266, 0 2px 4px #0009;
  color: var(--ink);
  font-size: 1.25rem;
  font-weight: 700;
  transition: scale 0.15s;
}

.wagers button:hover { scale: 1.12; }
