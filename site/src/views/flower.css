.shapes { position: absolute; width: 0; height: 0; }
.flower { display: block; flex: none; width: var(--flower, 1.5rem); height: auto; }
.leaf { fill: var(--leaf); stroke: #1e452633; stroke-width: 0.8; }
.veins { fill: none; stroke: #ffffff4d; stroke-width: 0.9; stroke-linecap: round; }
.glowing { filter: drop-shadow(0 0 9px currentColor); }
.dim { filter: brightness(0.7); }
