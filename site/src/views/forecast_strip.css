.forecast {
  display: flex;
  flex-flow: var(--forecast-flow, row wrap);
  gap: 0.2rem;
  margin-top: 0.25rem;
  padding-top: 0.3rem;
  border-top: 1px dashed #2c234240;
  --flower: 1.6em;
}

.look {
  display: flex;
  align-items: center;
  gap: 0.25em;
  padding: 0.1em 0.5em 0.1em 0.1em;
  border-radius: 1em;
  background: #fff;
  line-height: 1.1;
  text-align: left;
}

.wanted { background: var(--pollen); font-weight: 700; }
.unknown { color: var(--soft-ink); line-height: 1.8; }

@media (forced-colors: active) {
  .wanted { forced-color-adjust: none; outline: 2px solid CanvasText; outline-offset: -1px; color: var(--ink); }
}
