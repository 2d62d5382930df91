.firework { position: absolute; z-index: -1; width: 8rem; margin: -4rem; filter: brightness(1.35); }
path { stroke-width: 1.8; stroke-linecap: round; stroke-dasharray: 0.5 4 2 4 20; }

@media (prefers-reduced-motion: no-preference) {
  .firework { animation: burst 3.2s calc(var(--order) * -1.3s) ease-out 6; }
}

/* One column: the sky is narrow, so they are smaller. */
@media (max-width: 45em) {
  .firework { width: 4rem; margin: 0 -2rem; }
}

@keyframes burst {
  0% { scale: 0; }
  45% { scale: 1; opacity: 1; }
  100% { scale: 1.12; opacity: 0; }
}
