.tray {
  display: flex;
  flex-wrap: wrap;
  align-items: center;
  gap: 0.2rem 0.6rem;
  padding: 0.25rem 0.4rem;
  border: 1px dashed var(--graphite);
  background: var(--paper);
  outline: none;
}

.values { display: flex; gap: 0.2rem; }
.endings { display: flex; margin-left: auto; }
button { min-height: 2.2rem; padding-inline: 0.5rem; }

.values button {
  gap: 0;
  width: 2.2rem;
  min-width: 0;
  padding: 0;
  border: 1px solid var(--pencil);
  background: #fff;
  color: var(--graphite);
  font-size: 1.1rem;
  font-style: italic;
}

.values [aria-pressed="true"] { background: var(--graphite); color: #fff; font-weight: 700; }
.values [aria-pressed="true"]::after { content: "?"; }

.pencil-news { margin: 0; background: var(--paper); color: var(--graphite); font-size: 0.92rem; font-style: italic; }
.pencil-news:not(:empty) { padding: 0.2rem 0.4rem; }

@media (max-width: 599px) {
  .values { order: 1; width: 100%; }
  .values button { flex: 1; max-width: 3.2rem; min-height: 2.6rem; }
}
