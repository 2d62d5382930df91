.plant-page { width: min(36rem, 100vw - 1rem); max-width: none; padding: min(1.5rem, 4vw); background: var(--paper); }

header { display: flex; align-items: start; gap: min(1rem, 3vw); outline: none; }
.portrait { padding: 0.6rem; border-radius: 10px; background: #e2ecd6; --flower: min(6rem, 20vw); }
.titles { display: grid; flex: 1; align-self: center; justify-items: start; gap: 0.15rem; }
.titles > button { margin-top: 0.3rem; }
h2 { font-size: 1.7rem; }

section { display: grid; gap: 0.5rem; margin-top: 1rem; padding-top: 0.9rem; border-top: 1px solid var(--line); }
ul { display: grid; gap: 0.4rem; }
li { margin: 0; }

.proofs li { display: grid; grid-template-columns: 5rem minmax(0, 1fr); align-items: baseline; }
.own-crosses li { display: flex; flex-wrap: wrap; align-items: center; justify-content: space-between; gap: 0.3rem 1rem; }
