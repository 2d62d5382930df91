.plants { display: grid; grid-template-columns: repeat(auto-fill, minmax(4.8rem, 1fr)); gap: 0.5rem; }
.plants li { position: relative; margin: 0; }

.plant {
  display: flex;
  flex-direction: column;
  align-items: center;
  gap: 0;
  width: 100%;
  height: 100%;
  padding: 0.4rem 0.2rem;
  border-radius: 10px;
  background: #e9f0dd;
  line-height: 1.25;
  text-align: center;
}

.plant svg { width: 100%; max-width: 5.5rem; }
.plant .seal { position: absolute; top: 0.15rem; left: 0.15rem; border: 1px solid #d9c48a; }
.plant b { font-family: var(--font-heading); }

/* A packet is a paper envelope, with its flap folded down. */
.packets .plant {
  padding-top: 1.1rem;
  border-radius: 4px 4px 8px 8px;
  background: linear-gradient(#2f3567 0.7rem, #d9c48a 0 0.78rem, #454d8c 0);
  color: #fff;
}

section { outline: none; }
.plant { cursor: pointer; transition: translate 0.15s, box-shadow 0.15s; }
.plant:hover { translate: 0 -2px; box-shadow: 0 4px 10px #2c234233; }
.dusting .plant { cursor: url(/brush.svg) 3 3, copy; }
.plant.giving { box-shadow: 0 0 0 3px var(--pollen), 0 0 16px 3px var(--pollen); }

.homegrown { max-height: 28rem; margin: -0.5rem; padding: 0.5rem; overflow-y: auto; scrollbar-width: thin; }
.homegrown small { font-size: 0.72rem; }
.homegrown .parents { color: var(--soft-ink); font-size: 0.66rem; }

.put-away {
  position: absolute;
  top: 0;
  right: 0;
  display: grid;
  place-items: center;
  width: 1.5rem;
  height: 1.5rem;
  min-height: 0;
  color: var(--soft-ink);
  cursor: pointer;
}

@media (hover: hover) {
  li:not(:hover, :focus-within) .put-away { opacity: 0; }
}

@media (max-width: 720px) {
  .packets { grid-template-columns: repeat(6, minmax(0, 1fr)); gap: 0.25rem; font-size: 0.85rem; }
  .homegrown { max-height: 19rem; }
}
