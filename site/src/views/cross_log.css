h2 { white-space: nowrap; }
.blooms { display: flex; flex-wrap: wrap; gap: 0.2rem 0.6rem; }
.blooms span { display: flex; align-items: center; gap: 0.2rem; }
.blooms svg { flex: none; width: 1.5rem; overflow: visible; }

.blooms.night {
  width: fit-content;
  margin: -0.2rem -0.4rem;
  padding: 0.2rem 0.6rem 0.2rem 0.4rem;
  border-radius: 0.95rem;
  background: var(--night);
  color: #fff;
}
