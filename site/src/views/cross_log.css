h2 { white-space: nowrap; }
.blooms { display: flex; flex-wrap: wrap; gap: 0.2rem 0.6rem; }
.blooms span { display: flex; align-items: center; gap: 0.2rem; }
.blooms svg { flex: none; width: 1.5rem; overflow: visible; }

.blooms.night {
  width: fit-content;
  margin: -0.2rem -0.4rem;
  padding: 0.2rem 0.6rem 0.2rem 0.4rem;
  border-radius: 0.95rem;
  background: var(--night);
  color: #fff;
}

/* One column: the parents keep to one line. The numbers give up their gap, and the blooms wrap. */
@media (max-width: 45em) {
  .log :global(:is(th, td):nth-child(2)) { padding-left: 0.75rem; padding-right: 0; }
  .log :global(td.wrap) { min-width: 0; }
  .link { white-space: nowrap; }
}
