.foot { display: contents; }

/* The pencil's buttons stay in view while any of the chart does. */
.open { position: sticky; z-index: 1; bottom: 0; }
.buttons { margin-top: 0.3rem; }

/* An entry mustn't take the pointer from its sign by shortening the page. So it lies over the
   footnotes, which keep their place unseen. */
.slip { float: left; width: 100%; margin-right: -100%; }
.has-entry + .footnotes { visibility: hidden; }

/* This is the width below which chart.stet turns the chart sideways. */
@media (max-width: 599px) {
  /* The chart is taller than a phone, so an entry stays in view at its foot. The pencil's buttons
     go lowest, where they don't move as the words change. */
  .has-entry { position: sticky; bottom: 0; display: flex; flex-direction: column-reverse; }
  .has-entry + .footnotes { visibility: visible; }
  .open { position: static; display: flex; flex-direction: column-reverse; }
  .buttons { margin: 0; }
  .slip { margin: 0; padding: 0.4rem; border: 1px solid var(--pencil); background: var(--paper); }

  /* All that's drawn there takes the pointer, but the gap that a lifted entry leaves doesn't. */
  .has-entry { pointer-events: none; }
  .pencil, .slip { pointer-events: auto; }
  .has-entry > :not(.open) { translate: 0 calc(-1 * var(--lift)); }
}
