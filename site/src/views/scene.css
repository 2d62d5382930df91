/* Two far hills and a rising sun, in front of a dawn sky. */
.scene {
  position: relative;
  isolation: isolate;
  overflow: clip;
  background:
    radial-gradient(42% 46% at 16% 100%, #c3d6b4 99.5%, transparent),
    radial-gradient(52% 38% at 80% 100%, #d2ddb9 99.5%, transparent),
    radial-gradient(circle at 52% 88%, #fff6d2 3.4rem, #ffe9b880 3.5rem, transparent 16rem),
    linear-gradient(#cfdcf5, #f3dfea 55%, #fde6cf);
}

.masthead {
  display: flex;
  flex-wrap: wrap;
  align-items: center;
  gap: 0.25rem 1rem;
  max-width: 96rem;
  margin: 0 auto;
  padding: 0.75rem 1.25rem 0.6rem;
}

h1 { margin: 0 auto 0 0; font-size: clamp(1.6rem, 3vw, 2.2rem); line-height: 1.2; }
h1 em { color: var(--primary); }
.score b { font: 700 1.25rem var(--font-heading); }

.festival { background: linear-gradient(#17153d, #3d2670 50%, #c86a7c); color: #fff; }
.festival h1 em { color: #d2adff; }
.festival .masthead { padding-bottom: 7rem; text-shadow: 0 0 6px #17153d; }
.masthead button { background: #ffffffb3; color: var(--ink); text-shadow: none; }
