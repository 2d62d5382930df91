.tree, .branch { display: flex; flex-direction: column; align-items: center; }
.tree { --twig: 2px solid #8fae7c; }

/* A twig comes down from each parent, and the two meet above their seedling. */
.couple { position: relative; display: grid; grid-template-columns: repeat(2, minmax(0, 1fr)); width: 100%; padding-bottom: 1.2rem; }
.couple::before, .couple::after { content: ""; position: absolute; height: 0.6rem; }
.couple::before { inset: auto 25% 0.6rem; border: var(--twig); border-top: none; border-radius: 0 0 0.6rem 0.6rem; }
.couple::after { inset: auto auto 0 calc(50% - 1px); border-left: var(--twig); }

/* Both parents stand on one line, whatever is above them. */
.tree > .couple:has(.couple) { grid-template-rows: auto auto; }
.tree > .couple:has(.couple) > .branch { display: grid; grid-row: span 2; grid-template: subgrid / minmax(0, 1fr); justify-items: center; align-items: stretch; }
.tree > .couple:has(.couple) > .branch > .relative { grid-row: 2; }

.relative {
  display: flex;
  flex: 1;
  flex-direction: column;
  align-items: center;
  justify-content: start;
  gap: 0;
  width: min(7.5rem, 100% - 0.25rem);
  height: auto;
  padding: 0.35rem 0.15rem;
  border-radius: 10px;
  background: var(--plant-card);
  font-size: min(0.72rem, 3.6vw);
  text-align: center;
  --flower: 2.4rem;
}

b { font: 700 0.92rem/1.3 var(--font-heading); }
button.relative { cursor: pointer; }
button.relative:hover { background: var(--moss); }
.itself { width: 9rem; padding-inline: 0.6rem; background: none; box-shadow: inset 0 0 0 2px #8fae7c; }
