.filter { display: grid; gap: 0.35rem; outline: none; }
.toggles { display: grid; grid-template-columns: repeat(3, minmax(0, 1fr)); gap: 0.3rem; }
p { display: flex; justify-content: space-between; }

.toggle {
  min-height: 1.75rem;
  border: 1px solid var(--line);
  border-radius: 1rem;
  font-size: 0.8rem;
  text-align: center;
  cursor: pointer;
}

.toggle:hover { background: #efeadb; }
.toggle[aria-pressed="true"] { border-color: var(--primary); background: #ece0fa; box-shadow: 0 0 0 1px var(--primary); font-weight: 700; }

/* Cramped: two toggles to a row. */
@media (width < 20em) {
  .toggles { grid-template-columns: repeat(2, minmax(0, 1fr)); }
}

@media (forced-colors: active) {
  .toggle[aria-pressed="true"] { background: Highlight; color: HighlightText; }
}
