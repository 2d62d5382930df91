.tray {
  display: grid;
  grid-template-columns: repeat(4, minmax(0, 3.6rem));
  justify-content: space-evenly;
  gap: 0.35rem 0.1rem;
  padding: 0.5rem;
  border-bottom: 0.5rem solid #a9835a;
  border-radius: 10px;
  background: linear-gradient(#dfebd6, var(--moss));
  user-select: none;
}

.tray.night { border-color: #4a3a35; background: var(--night); --leaf: #2c5550; }
.tray li { margin: 0; container-type: inline-size; }

/* Room is left for the labels, so that nothing jumps under the pointer when a pot blooms. */
.tray li:not(:has(.keep)) { padding-bottom: 1.75rem; }

.pot { display: block; width: 100%; height: auto; padding: 0; border-radius: 8px; cursor: pointer; }
.pot.blooming { cursor: zoom-in; }
.pot:hover { background: #ffffff40; }

/* Its height is set, with room for two lines, so that no name can move a pot. */
.keep {
  display: block;
  width: 90%;
  height: 1.5rem;
  min-height: 0;
  margin: 0.25rem auto 0;
  border-radius: 1rem;
  background: #ffffffa6;
  font-size: min(0.74rem, 25cqi);
  line-height: 1;
  text-align: center;
  cursor: pointer;
}

/* A name such as "Midori 2" may need both lines, and so the label's corners. */
.keep.numbered { border-radius: 0.4rem; }
.keep:hover { background: #fff; }
.keep.new { background: var(--pollen); font-weight: 700; }
.keep[aria-pressed="true"] { background: #2f6636; color: #fff; font-weight: 700; }

/* Eight stand in a row only where the bench can give each 2.75rem, which is room for a finger. */
@media (width > 32.5em) {
  @container (width >= 23.7rem) {
    .tray { grid-template-columns: repeat(8, minmax(0, 1fr)); }
  }
}

/* The page speaks of gold labels, so they stay gold. The border sets them off from a light theme. */
@media (forced-colors: active) {
  .keep.new { forced-color-adjust: none; border: 2px solid CanvasText; outline-color: CanvasText; color: var(--ink); }
}
