/* Its height is set, so that new words never move a flower out from under the brush. */
.guide {
  position: sticky;
  top: 0;
  z-index: 5;
  display: grid;
  place-items: center;
  min-height: 2.75rem;
  padding-inline: 1rem;
  background: #2f3567;
  color: #fff;
  font: 1.1rem/1.2 var(--font-heading);
  text-align: center;
  transition: background-color 0.2s;
}

.guide.dusting { background: #ffdd75; color: var(--ink); }

.fetch {
  display: inline-block;
  min-height: 1.6rem;
  margin-left: 0.25rem;
  padding: 0.1rem 0.7rem;
  border-radius: 1rem;
  background: var(--pollen);
  color: var(--ink);
  font: 700 0.85rem var(--font-sans);
  cursor: pointer;
}

.fetch:focus-visible { outline-color: #fff; }

/* One column: there's room for the advice to wrap. */
@media (max-width: 45em) {
  .guide { min-height: 3.75rem; font-size: 0.98rem; }
}

/* Cramped: it can run to five lines, which would cover too much. */
@media (width < 20em) {
  .guide { position: static; }
}
