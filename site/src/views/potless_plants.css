.potless { display: grid; gap: 0.35rem; margin-top: 0.25rem; --flower: 1.25rem; }
.potless li { margin: 0; }

/* The padding leaves room for the focus ring, inside a list that scrolls once it's long. */
.potless ul {
  display: flex;
  flex-wrap: wrap;
  gap: 0.35rem;
  max-height: 10rem;
  margin: 0 -0.25rem -0.25rem;
  padding: 0.25rem;
  overflow-y: auto;
  scrollbar-width: thin;
}
