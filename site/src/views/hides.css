.hides { display: block; line-height: 1.35; }
.hides .trait { font-weight: 700; }
.lead { font-family: var(--font-heading); font-style: italic; opacity: 0.85; }
.trait { white-space: nowrap; }

i {
  display: inline-block;
  width: 0.75em;
  height: 0.75em;
  margin-inline: 0.15em 0.2em;
  border-radius: 50%;
  background: currentColor;
}

.mark-rim { border: 0.17em solid; background: none; }

.mark-star {
  border-radius: 0;
  clip-path: polygon(50% 0, 63% 35%, 100% 37%, 71% 60%, 81% 96%, 50% 75%, 19% 96%, 29% 60%, 0 37%, 37% 35%);
  scale: 1.3;
}

/* A color's mark keeps its color, and a pattern's takes that of its word. */
@media (forced-colors: active) {
  i { forced-color-adjust: preserve-parent-color; }
  i:not(.mark-rim, .mark-star) { outline: 1px solid CanvasText; }
}
