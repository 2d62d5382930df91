svg { display: block; width: 100%; overflow: visible; --delay: calc(var(--pot, 0) * 28ms); }
.seed { fill: #2e2420; }
.soil { fill: #b39570; transition: fill 0.5s var(--delay); }
.soil.wet { fill: #4f3626; }
.cane { stroke: #c4a25c; stroke-width: 2.6; stroke-linecap: round; }
.stem { fill: none; stroke: #5c9a50; stroke-width: 2; stroke-linecap: round; }
.seed-leaf { fill: #6db257; }
.drops { stroke: #4aa3e0; stroke-width: 2.4; stroke-linecap: round; opacity: 0; }

@media (prefers-reduced-motion: no-preference) {
  .drops { animation: rain 0.4s var(--delay) ease-in; }
  .rising { transform-origin: 36px 99px; animation: rise 0.45s var(--delay) ease-out backwards; }
  .drops + .rising { animation-delay: calc(var(--delay) + 0.25s); }
  .opening { animation: unfurl 0.7s calc(var(--delay) + 0.25s) cubic-bezier(0.3, 1.3, 0.5, 1) backwards; }
}

@keyframes rain { from { opacity: 1; } to { opacity: 0.3; translate: 0 28px; } }
@keyframes rise { from { scale: 0; } }
@keyframes unfurl { from { scale: 0; rotate: -140deg; } }
