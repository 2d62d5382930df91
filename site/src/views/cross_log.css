h2 { white-space: nowrap; }
.blooms { display: flex; flex-wrap: wrap; gap: 0.2rem 0.6rem; }
.blooms span { display: flex; align-items: center; gap: 0.2rem; }
