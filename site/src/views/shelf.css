section { outline: none; }
.plants { display: grid; gap: 0.5rem; }
.plants li { position: relative; margin: 0; }

.plant {
  display: flex;
  flex-direction: column;
  align-items: center;
  justify-content: start;
  gap: 0;
  width: 100%;
  height: 100%;
  padding: 0.4rem 0.2rem;
  border-radius: 10px;
  background: var(--plant-card);
  line-height: 1.25;
  text-align: center;
  cursor: pointer;
  transition: translate 0.15s, box-shadow 0.15s;
}

.plant:hover { translate: 0 -2px; box-shadow: 0 4px 10px #2c234233; }
.dusting .plant { cursor: url(/brush.svg) 3 3, copy; }
.plant.giving { box-shadow: 0 0 0 3px var(--pollen), 0 0 16px 3px var(--pollen); }

.plant > svg { width: 100%; max-width: 5.5rem; }
.plant .seal { position: absolute; top: 0.15rem; left: 0.15rem; border: 1px solid #d9c48a; }
.notes { font-size: 0.74rem; }
.plant b { font-family: var(--font-heading); }

.packets { grid-template-columns: repeat(3, minmax(0, 1fr)); }

/* A packet is a paper envelope, with its flap folded down. */
.packets .plant {
  padding: 1.1rem 0.15rem 0.15rem;
  border-radius: 4px 4px 8px 8px;
  background: linear-gradient(#2f3567 0.7rem, #d9c48a 0 0.78rem, #454d8c 0);
  color: #fff;
}

/* What's known of it is written on a label, which is pasted below its name. */
.packets .notes {
  flex: 1;
  width: 100%;
  margin-top: 0.15rem;
  padding: 0.1rem 0.1rem 0.2rem;
  border-radius: 2px 2px 6px 6px;
  background: var(--notepaper);
  color: var(--ink);
  font-size: 0.68rem;
  --forecast-flow: column;
}

.packets .plant > svg { max-width: 4.4rem; }

#scroller {
  max-height: 30rem;
  margin: -0.25rem -0.5rem -0.5rem;
  overflow-y: auto;
  border-radius: 14px;
  scrollbar-width: thin;
}

.homegrown { grid-template-columns: repeat(auto-fill, minmax(min(14rem, 100%), 1fr)); padding: 0.5rem; }

/* A forecast adds several flowers to every card, so those far down a long shelf wait to be seen. */
.homegrown li:nth-child(n + 33) {
  content-visibility: auto;
  contain-intrinsic-height: auto 4.3rem;
  overflow-clip-margin: 1.25rem;
}

/* A homegrown plant has more to say, so its words stand beside its flower. */
.homegrown .plant {
  display: grid;
  grid-template-columns: min(3.9rem, 20vw) minmax(0, 1fr);
  align-content: start;
  align-items: start;
  column-gap: 0.5rem;
  padding: 0.35rem 0.3rem;
  text-align: left;
}

.homegrown .plant > svg { grid-row: span 2; }
.homegrown .notes { display: contents; }
.homegrown :is(.caption, .known) { padding-right: 1.6rem; }
.homegrown .outlook { grid-column: 1 / -1; }
.homegrown b { margin-right: 0.15rem; }
.homegrown small { font-size: 0.76rem; }
.homegrown .parents { display: block; color: var(--soft-ink); font-size: 0.68rem; }

.corner {
  position: absolute;
  top: 0;
  right: 0;
  display: grid;
  place-items: center;
  width: 1.9rem;
  height: 1.9rem;
  min-height: 0;
  border-radius: 50%;
  color: var(--soft-ink);
  cursor: pointer;
}

.corner:hover { background: #fff; color: var(--ink); }
.put-away { top: 2rem; }

.packets .open-page {
  top: 0.05rem;
  right: 0.05rem;
  width: 1.6rem;
  height: 1.6rem;
  border: 1px solid #d9c48a;
  background: var(--notepaper);
  color: var(--ink);
  font-size: 0.8rem;
}

@media (hover: hover) {
  li:not(:hover, :focus-within) .put-away { opacity: 0; }
}

/* One column: the shelf is above the bench, so it's kept short. */
@media (max-width: 45em) {
  .packets { font-size: 0.85rem; }
  .packets .plant > svg { max-width: 3.25rem; }
  #scroller { max-height: 22rem; }
}

/* A single column this wide has room for all six packets in a row. */
@media (37.5em <= width <= 45em) {
  .packets { grid-template-columns: repeat(6, minmax(0, 1fr)); }
}

/* Cramped: two packets to a row. */
@media (width < 20em) {
  .packets { grid-template-columns: repeat(2, minmax(0, 1fr)); }
}

@media (forced-colors: active) {
  .plant.giving { outline: 4px solid Highlight; outline-offset: 0; }
  .plant.giving:focus-visible { outline: 7px double Highlight; }
}
