.tray {
  display: grid;
  grid-template-columns: repeat(4, minmax(0, 3.6rem));
  justify-content: space-evenly;
  gap: 0.35rem 0.1rem;
  padding: 0.5rem;
  border-bottom: 0.5rem solid #a9835a;
  border-radius: 10px;
  background: linear-gradient(#dfebd6, var(--moss));
  user-select: none;
}

.tray.night { border-color: #4a3a35; background: var(--night); --leaf: #2c5550; }
.tray li { margin: 0; container-type: inline-size; }

/* Room is left for the labels, so that nothing jumps under the pointer when a pot blooms. */
.tray li:not(:has(:global(.keep))) { padding-bottom: 1.75rem; }

.pot { display: block; width: 100%; height: auto; padding: 0; border-radius: 8px; cursor: pointer; }
.pot.blooming { cursor: zoom-in; }
.pot:hover { background: #ffffff40; }

/* Eight stand in a row only where the bench can give each 2.75rem, which is room for a finger. */
@media (width > 32.5em) {
  @container (width >= 23.7rem) {
    .tray { grid-template-columns: repeat(8, minmax(0, 1fr)); }
  }
}
