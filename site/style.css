@import "stet/look";

@palette { color: #6d35b5; gray: warm }

:root {
  --font-heading: "Iowan Old Style", "Palatino Linotype", Palatino, Georgia, serif;
  --radius: 10px;
  --ink: #2c2342;
  --soft-ink: #675e74;
  --paper: #fffdf7;
  --notepaper: #fbf6e6;
  --plant-card: #e9f0dd;
  --line: #e2d9c5;
  --moss: #d3e2c4;
  --leaf: #4c8a4f;
  --pollen: #f5bd1f;
  --night: linear-gradient(#2d1d5c, #131230);
  scroll-padding-top: 4.5rem;

  /* A scroll bar that came and went with the shelf's height would move the tray. */
  overflow-y: scroll;
}

.page { background: #f4efe2; color: var(--ink); }
h2 { margin: 0; font: 700 1.3rem/1.25 var(--font-heading); }

h3 {
  margin: 0;
  color: var(--soft-ink);
  font: 700 0.72rem var(--font-sans);
  letter-spacing: 0.08em;
  text-transform: uppercase;
}

p { margin: 0; }
.aside { color: var(--soft-ink); font-size: 0.85rem; line-height: 1.4; }
.bare { margin: 0; padding: 0; list-style: none; }
.jotting { color: #4a3a94; font: italic 1rem/1.3 var(--font-heading); }

/* The letter that the notebook has given to a break. */
.seal {
  display: inline-grid;
  flex: none;
  place-items: center;
  min-width: 1.25rem;
  height: 1.25rem;
  padding-inline: 0.2rem;
  border-radius: 1rem;
  background: var(--ink);
  color: #fff;
  font: 700 0.72rem var(--font-sans);
}

/* The panels space themselves, so that the log's row takes no room until there is a log. */
.workspace {
  display: grid;
  grid-template:
    "shelf bench notebook" auto
    "shelf log notebook" 1fr / 19rem minmax(0, 1fr) 22rem;
  column-gap: 1rem;
  align-items: start;
  max-width: 96rem;
  margin: 0 auto;
  padding: 1rem 1rem 0;
}

.workspace > .panel { margin-bottom: 1rem; }
.shelf { grid-area: shelf; }
#bench { grid-area: bench; }
.notebook { grid-area: notebook; }
.log { grid-area: log; }

.panel {
  display: flex;
  flex-direction: column;
  gap: 0.75rem;
  min-width: 0;
  padding: min(1rem, 5vw);
  border: 1px solid var(--line);
  border-radius: 14px;
  background: var(--paper);
}

.panel > header {
  display: flex;
  flex-wrap: wrap;
  align-items: center;
  justify-content: space-between;
  gap: 0.5rem;
  min-height: 2.25rem;
}

/*
 * The columns are in rem, so every breakpoint is in em, and moves with the browser's font size. A
 * media query can't read a variable, so the views' sheets repeat two of them, by these names:
 *
 * - "One column" is up to 45em, or 720 pixels at the usual size. The bench has no room beside the
 *   shelf, as on a phone, so the panels are stacked and what's in them is made more compact.
 * - "Cramped" is under 20em, which takes large text on a phone. Rows hold fewer things, or wrap.
 */

/* The notebook has no room for a column of its own. */
@media (max-width: 73.75em) {
  .workspace {
    grid-template:
      "shelf bench" auto
      "shelf log" 1fr
      "notebook notebook" auto / 19rem minmax(0, 1fr);
  }
}

/* One column. */
@media (max-width: 45em) {
  .workspace {
    grid-template: "shelf" "bench" "notebook" "log" / minmax(0, 1fr);
    padding: 0.6rem min(0.6rem, 3vw) 0;
  }
}
