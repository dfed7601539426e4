p { margin: 0.2rem 0 0.25rem; }

dl {
  display: grid;
  grid-template-columns: max-content 1fr;
  gap: 0 0.8rem;
  margin: 0;
  font-size: 0.88rem;
  line-height: 1.3;
}

dt { color: var(--pencil); font: inherit; }
dt span { display: inline-block; width: 1.3em; }
dd { margin: 0; }
i { color: var(--pencil); }
.guess { margin-bottom: 0.25rem; color: var(--graphite); font-size: 0.92rem; font-style: italic; }

.clashes { margin: 0 0 0.25rem; padding: 0; color: var(--red-ink); font-size: 0.92rem; line-height: 1.25; list-style: none; }
.clashes li { margin: 0; }
