.ledger { max-height: 31rem; }
.logged { display: inline-block; padding: 0.1rem 0.5em; border: 2px solid transparent; white-space: nowrap; }

/* The highest card is ringed in red ink. */
.highest { border-color: var(--red-ink); border-radius: 1.2rem 0.9rem 1.3rem 0.8rem; }

@media (max-width: 599px) {
  .logged { padding-inline: 0.25em; font-size: 0.78rem; }
}
