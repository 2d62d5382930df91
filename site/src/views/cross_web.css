.web { width: 100%; max-width: 24rem; margin-inline: auto; }
line { stroke-width: 2.5; stroke-linecap: round; }
line.repaired { stroke: #a06fdb; }
line.same_break { stroke: var(--ink); stroke-dasharray: 0.5 5.5; }
text { fill: var(--ink); font: italic 14px var(--font-heading); dominant-baseline: central; }
circle { fill: var(--ink); }
text.letter { fill: #fff; font: 700 12px var(--font-sans); }

.legend { display: flex; justify-content: center; gap: 1.25rem; }
.legend li { display: flex; align-items: center; gap: 0.4rem; margin: 0; }
i { width: 1.5rem; }
i.repaired { border-top: 3px solid #a06fdb; }
i.same_break { border-top: 3px dotted var(--ink); }
