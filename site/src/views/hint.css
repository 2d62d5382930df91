.hint { display: grid; gap: 0.75rem; justify-items: center; text-align: center; --flower: min(10rem, 100%, 40dvh); }

.pair {
  display: grid;
  grid-template-columns: minmax(0, 1fr) auto minmax(0, 1fr);
  gap: 0.5rem;
  justify-items: center;
  width: min(20rem, 100%);
  padding: 0.75rem;
  border-radius: 10px;
  background: var(--plant-card);
  --flower: 3rem;
}

.pair > :is(p, button) { grid-column: 1 / -1; }
.parent { display: flex; flex-direction: column; align-items: center; font-size: 0.74rem; }
.sign { color: var(--soft-ink); font: 1.6rem/3rem var(--font-heading); }

/* The flower makes room for a pair. */
.hint:has(.pair) { --flower: min(10rem, 14vh); }
