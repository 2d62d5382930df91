.close-up { width: min(40rem, 100vw - 1rem); max-width: none; }

.family {
  display: grid;
  grid-template-columns: 1fr 1.6fr 1fr;
  gap: min(1rem, 2vw);
  align-items: end;
  margin-block: 1rem;
  padding: min(1rem, 2vw);
  border-radius: 10px;
  background: #e2ecd6;
}

.portrait { display: grid; gap: 0.3rem; justify-items: center; --flower: 100%; }
.portrait b { font: 700 1.1rem var(--font-heading); }
li { display: flex; align-items: center; gap: 0.3rem; margin: 0; font-size: min(0.85rem, 2.8vw); }
i { flex: none; width: 0.7rem; height: 0.7rem; border: 1px solid #2c234255; border-radius: 50%; }

/* On a phone held sideways, the flowers stay whole even when it's scrolled to its buttons. */
@media (max-height: 36em) {
  .family { margin-block: 0.5rem; padding-block: 0.5rem; }
  .portrait { --flower: min(100%, 35dvh); }
}

@media (forced-colors: active) {
  i { forced-color-adjust: none; border-color: CanvasText; }
}
