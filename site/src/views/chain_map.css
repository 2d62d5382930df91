.chain { display: flex; gap: 0.7rem; padding-block: 0.6rem 0.2rem; }

.chain li {
  position: relative;
  display: flex;
  flex: 1 1 0;
  justify-content: space-around;
  min-width: 0;
  margin: 0;
  padding-block: 0.55rem 0.3rem;
  border-radius: 12px;
}

.chain li + li::before {
  content: "";
  position: absolute;
  top: calc(50% - 0.8rem);
  left: -0.55rem;
  width: 0.42rem;
  height: 0.55rem;
  background: var(--soft-ink);
  clip-path: polygon(0 0, 100% 50%, 0 100%);
}

.unsettled { outline: 1.5px dashed #b3a582; outline-offset: -1px; padding-inline: 0.15rem; }
.doubt { position: absolute; top: -0.5rem; padding-inline: 0.3rem; background: var(--notepaper); font: italic 0.8rem/1 var(--font-heading); }

.bead {
  display: flex;
  flex: 0 1 2.6rem;
  flex-direction: column;
  align-items: center;
  gap: 0.15rem;
  min-width: 0;
  font-size: 0.66rem;
  line-height: 1.25rem;
  white-space: nowrap;
  --flower: 100%;
}

.unknown {
  display: grid;
  place-items: center;
  width: 100%;
  aspect-ratio: 1;
  border: 1.5px dashed #b3a582;
  border-radius: 50%;
  font: 1.2rem var(--font-heading);
}

details { margin: 0; padding: 0; border: 0; }
summary { padding-block: 0.2rem; color: var(--soft-ink); font-size: 0.85rem; }
.clues li { margin-top: 0.3rem; }
.switch-note { display: flex; align-items: center; gap: 0.5rem; line-height: 1.2; --flower: 2rem; }

/* Cramped: the chain wraps. */
@media (width < 20em) {
  .chain, .chain li { flex-wrap: wrap; }
  .chain li { flex-basis: auto; max-width: fit-content; }
  .bead { width: 2.6rem; }
}

@media (forced-colors: active) {
  .chain li + li::before { background: CanvasText; }
}
