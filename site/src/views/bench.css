section { outline: none; container-type: inline-size; }
.sign { color: var(--soft-ink); font: 1.6rem var(--font-heading); }
.heading { display: flex; align-items: center; gap: 0.7rem; }
.parents { display: flex; gap: 0.15rem; --flower: min(2.7rem, 16cqi); }

.chores { display: flex; flex-wrap: wrap; align-items: center; gap: 0.5rem 0.75rem; }
.chores p { flex: 1 1 9rem; }

.tally { display: flex; flex-wrap: wrap; gap: 0.4rem; }

.tally li {
  display: flex;
  align-items: center;
  gap: 0.3rem;
  margin: 0;
  padding: 0.2rem 0.7rem 0.2rem 0.25rem;
  border-radius: 2rem;
  background: #efeadb;
  font-size: 0.82rem;
}

.welcome { display: grid; gap: 0.9rem; justify-items: center; padding-bottom: 1rem; text-align: center; }
.welcome h2 { max-width: 24rem; font-size: 1.5rem; }
.welcome p { max-width: 28rem; font-size: 1rem; }

.riddle {
  display: flex;
  align-items: center;
  justify-content: center;
  gap: min(1rem, 2vw);
  width: 100%;
  padding: 1.8rem 0;
  border-radius: 10px;
  background: var(--moss);
  --flower: min(7rem, 24cqi, 13vh);
}

.mystery {
  display: grid;
  place-items: center;
  width: var(--flower);
  aspect-ratio: 1;
  border: 2px dashed var(--primary);
  border-radius: 50%;
  background: #f3ecfa;
  color: var(--primary);
  font: 2.6rem var(--font-heading);
}

.verdict { font: 1.05rem/1.35 var(--font-heading); }
