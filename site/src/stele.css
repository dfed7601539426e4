.stele { margin: 0; outline: none; animation: rise 0.9s ease-out; }
svg { display: block; width: 100%; max-height: max(32rem, 100dvh - 11.5rem); }
figure, .face, p { margin: 0; padding: 0; }
.stele :global([role="tablist"]) { justify-content: center; margin-bottom: 0.4rem; }
figcaption { margin-top: 0.3rem; color: var(--dim-sand); font-size: 0.92rem; text-align: center; }

.stone { stroke: #8b7048; stroke-width: 5; stroke-linejoin: round; }
.crack, .groove { fill: none; stroke: #5a3f1c66; stroke-width: 1.3; }

text { fill: #3d2a12; dominant-baseline: central; text-anchor: middle; }
.heading { font-size: 28px; font-variant: small-caps; letter-spacing: 2px; }
.numeral { font-size: 30px; font-weight: 700; }
.words { font-size: 16px; font-style: italic; text-anchor: start; }

.carving rect { fill: #fff3; }
.carving text { font-size: 12px; }
.gilded rect { fill: #ffd96e; stroke: #a87715; stroke-width: 1.5; }

.correction circle { fill: #22633a; }
.correction rect { fill: var(--red-ink); }
.correction path { fill: none; stroke: #fff; stroke-linecap: round; stroke-linejoin: round; stroke-width: 2.2; }
.correction text { fill: #fff; font-size: 18px; font-weight: 700; }
.correction .denial { font-size: 14px; font-weight: 400; }

/* An outline shows which of its two neighbors a mark belongs to. */
.carving:has(+ .correction) rect { stroke: #22633a; stroke-width: 1.5; }
.carving:has(+ .wrong) rect { stroke: var(--red-ink); }

/* The dust is brushed from one line after another. */
.verse { animation: brush 0.8s calc(0.3s + var(--line) * 0.35s) backwards; }

@keyframes rise { from { opacity: 0; translate: 0 3rem; } }
@keyframes brush { from { opacity: 0; clip-path: inset(0 100% 0 0); } to { clip-path: inset(0); } }
