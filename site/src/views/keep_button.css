/* Its height is set, with room for two lines, so that no name can move a pot. */
.keep {
  display: block;
  width: 90%;
  height: 1.5rem;
  min-height: 0;
  margin: 0.25rem auto 0;
  border-radius: 1rem;
  background: #ffffffa6;
  font-size: min(0.74rem, 25cqi);
  line-height: 1;
  text-align: center;
  cursor: pointer;
}

/* A name such as "Midori 2" may need both lines, and so the label's corners. */
.keep.numbered { border-radius: 0.4rem; }
.keep:hover { background: #fff; }
.keep.new { background: var(--pollen); font-weight: 700; }
.keep[aria-pressed="true"] { background: #2f6636; color: #fff; font-weight: 700; }

/* The page speaks of gold labels, so they stay gold. The border sets them off from a light theme. */
@media (forced-colors: active) {
  .keep.new { forced-color-adjust: none; border: 2px solid CanvasText; outline-color: CanvasText; color: var(--ink); }
}
