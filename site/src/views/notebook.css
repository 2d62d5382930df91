/* The left edge is a cloth spine, and the paper is dotted. */
.notebook {
  border-left: 0.5rem solid #454d8c;
  border-radius: 6px 14px 14px 6px;
  background: radial-gradient(#d8cdb4 0.6px, transparent 0.9px) 0 0 / 14px 14px, var(--notepaper);
}

.leaves { display: grid; grid-template-columns: repeat(auto-fit, minmax(min(17rem, 100%), 1fr)); gap: 1.25rem 2rem; }
.leaf { display: flex; flex-direction: column; gap: 0.5rem; }
.groups li { display: flex; align-items: baseline; gap: 0.5rem; margin: 0.2rem 0; }
.groups small { font-size: 0.72rem; white-space: nowrap; }
