.hand {
  --card-width: 4.6rem;
  display: flex;
  flex-wrap: wrap;
  justify-content: center;
  gap: 0.5rem 0.3rem;
}

button { width: auto; padding: 0; background: none; transition: translate 0.15s; animation: deal 0.4s; }
.ready:is(:hover, :focus-visible) { translate: 0 -0.4rem; }

@keyframes deal { from { opacity: 0; translate: 0 -2rem; } }
