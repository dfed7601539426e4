.ledger { max-height: 31rem; }
.logged { display: inline-block; padding: 0.1rem 0.5em; border: 2px solid transparent; white-space: nowrap; }

/* The highest card is ringed in red ink. */
.highest { border-color: var(--red-ink); border-radius: 1.2rem 0.9rem 1.3rem 0.8rem; }

/* Forced colors would draw the others' clear borders too. */
@media (forced-colors: active) {
  .logged:not(.highest) { border-color: Canvas; }
}

@media (max-width: 599px) {
  .logged { min-width: 4.2rem; text-align: center; font-size: 0.78rem; }
  .logged :global(.glyph) { display: block; margin-inline: auto; }
}
