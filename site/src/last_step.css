/* It's a slip of paper, so that its three numbers aren't taken for the three scholars'. */
.counts { margin: 0; padding: 0.4rem 1.2rem 0.5rem; background: var(--paper); box-shadow: 0 0.2rem 0.5rem #0008; rotate: -1deg; }
.counts figcaption { margin: 0; color: var(--ink); font-size: 1rem; font-style: italic; text-align: center; }
.counts dl { display: flex; gap: 1.4rem; margin: 0; }
.counts div { display: flex; flex-direction: column-reverse; text-align: center; }
.counts dt { color: var(--pencil); font-size: 0.9rem; line-height: 1.1; }
.counts dd { margin: 0; color: var(--ink); font-size: 2rem; font-weight: 700; line-height: 1.1; }

.seal { display: grid; justify-items: center; gap: 0.6rem; padding: 0.4rem 0.5rem 0.6rem; text-align: center; }
.seal p { max-width: 28rem; margin: 0; font-size: 0.95rem; line-height: 1.25; }
.clash-count { color: #ffb4a3; }
