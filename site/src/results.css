.results { margin-bottom: 1rem; }

header {
  display: flex;
  flex-wrap: wrap;
  align-items: center;
  justify-content: space-between;
  gap: 0.5rem;
  margin-bottom: 0.5rem;
}

h2 { margin: 0; color: #fff5df; font-size: 1.7rem; }
b { display: inline-block; min-width: 1.3em; }
small { color: var(--dim-sand); }
.total { color: var(--gold); font-size: 1.3rem; }

@media (max-width: 599px) {
  small { display: block; font-size: 0.72rem; }
}
