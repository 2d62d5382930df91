.ring { display: flex; flex-direction: column; gap: 0.5rem; --pen: var(--ink); }

.ring.night {
  padding-block: 0.5rem;
  border-radius: 10px;
  background: var(--night);
  --pen: #fff;
  --soft-ink: #d9d2ee;
}

.web { width: 100%; max-width: 24rem; margin-inline: auto; overflow: visible; }
line { stroke-width: 2.5; stroke-linecap: round; }
line.repaired { stroke: #a06fdb; }
line.same_break { stroke: var(--pen); stroke-dasharray: 0.5 5.5; }
text { fill: var(--pen); font: italic 14px var(--font-heading); dominant-baseline: central; }
circle { fill: var(--ink); }
text.letter { fill: #fff; font: 700 12px var(--font-sans); }

.legend { display: flex; justify-content: center; gap: 1.25rem; }
.legend li { display: flex; align-items: center; gap: 0.4rem; margin: 0; }
i { width: 1.5rem; }
i.repaired { border-top: 3px solid #a06fdb; }
i.same_break { border-top: 3px dotted var(--pen); }

/* A high-contrast theme recolors what's behind a drawing, but not the drawing. */
@media (forced-colors: active) {
  .ring, .ring.night { --pen: CanvasText; }
  line.repaired { stroke: var(--pen); }
}
