.fence {
  display: grid;
  grid-template-columns: repeat(14, minmax(0, 1fr));
  padding-inline: max(0px, (100% - 100rem) / 2);
  background: linear-gradient(to top, #3f6b43 1.7rem, transparent 0);
}

li { margin: 0; }
button { display: flex; flex-direction: column; gap: 0; width: 100%; height: 100%; border-radius: 0; cursor: pointer; }
svg { display: block; width: 100%; overflow: visible; }

.tag {
  display: grid;
  flex: 1;
  place-content: center;
  z-index: 1;
  width: 100%;
  min-height: 1.7rem;
  padding: 0.1rem 0.15rem;
  background: #3f6b43;
  color: #dbe8cf;
  font-size: 0.72rem;
  line-height: 1.1;
  text-align: center;
}

.grown .tag { color: #fff; font-weight: 700; }
.rail { stroke: #b99b5f; stroke-width: 4; }
.pole { stroke: #d2b676; stroke-width: 5; stroke-linecap: round; }
.knot { stroke: #5b452b; stroke-width: 1.1; }
.cord { fill: none; stroke: #7c6a63; stroke-width: 0.9; }
.ribs { stroke: #2c234224; stroke-width: 0.7; }
.caps { stroke: #4b3b40; stroke-width: 2.4; stroke-linecap: round; }
.flame { fill: #fff3b8; opacity: 0.7; }
.grown .lantern { filter: drop-shadow(0 0 5px #ffd977); }
.stem { fill: none; stroke: #3f7a44; stroke-width: 2; stroke-linecap: round; stroke-dasharray: 1; }
.shaded { --leaf: #3a7446; }

.wished-for circle { fill: #fdf6ea; stroke: #a08c66; stroke-width: 2; stroke-dasharray: 7 6; }
.wished-for g { opacity: 0.38; transition: opacity 0.2s; }
button:is(:hover, :focus-visible) .wished-for g { opacity: 1; }

@media (prefers-reduced-motion: no-preference) {
  .stem { animation: climb 0.9s ease-out; }

  .sprig {
    transform-box: fill-box;
    transform-origin: center;
    animation: open 0.5s calc(var(--order) * 70ms) ease-out backwards;
  }
}

@keyframes climb { from { stroke-dashoffset: 1; } }
@keyframes open { from { scale: 0; rotate: -60deg; } }

/* One column: the posts stand in two rows. */
@media (max-width: 45em) {
  .fence { grid-template-columns: repeat(7, minmax(0, 1fr)); }
  .tag { padding-inline: 0.3rem; font-size: 0.64rem; }
}

/* Cramped: they stand in three. */
@media (width < 20em) {
  .fence { grid-template-columns: repeat(5, minmax(0, 1fr)); }
  .tag { font-size: min(0.64rem, 4.4vw); }
}
