#!/usr/bin/env node
// The page fits its window, whatever font size the browser is set to.
import { inChromium } from "./browser.mjs";

// This runs in the page.
function faultsOfBench() {
  const faults = [];
  const box = (element) => element.getBoundingClientRect();
  const words = (element) => {
    const range = new Range();
    range.selectNodeContents(element);
    return box(range);
  };
  const holds = (outer, inner) => outer.left <= inner.left + 0.5 && inner.right <= outer.right + 0.5;

  for (const [index, place] of document.querySelectorAll(".tray li").entries()) {
    const [pot, label] = [box(place.querySelector(".pot")), place.querySelector(".keep")];
    if (pot.width < 44) faults.push(`pot ${index + 1} is ${pot.width.toFixed(1)} wide`);
    if (!holds(pot, box(label)) || !holds(box(label), words(label)) || box(label).top < pot.bottom) {
      faults.push(`pot ${index + 1}'s label isn't under it`);
    }
  }

  const [bench, title] = ["#bench", "#bench-title"].map((it) => document.querySelector(it));
  if (!holds(box(bench), words(title))) faults.push("the heading runs out of the bench");
  const { scrollWidth, clientWidth } = document.documentElement;
  if (scrollWidth > clientWidth) faults.push("the page scrolls sideways");
  return faults;
}

// This runs in the page too.
function middleOfThirdLabel() {
  const label = document.querySelector("[aria-label='Keep pot 3']");
  label.scrollIntoView({ block: "center" });
  const range = new Range();
  range.selectNodeContents(label);
  const { x, y, width, height } = range.getBoundingClientRect();
  return { x: x + width / 2, y: y + height / 2 };
}

await inChromium(async (tab, note) => {
  for (const fontSize of [16, 20, 24]) {
    for (const width of [721, 768, 1200, 1280]) {
      const fail = (fault) => note(`Font size ${fontSize}, ${width} wide: ${fault}`);
      await tab.open({ fontSize, width });
      await tab.grow("Moon", "Lace");
      (await tab.run(faultsOfBench)).forEach(fail);

      await tab.clickAt(await tab.run(middleOfThirdLabel));
      const kept = await tab.run(() =>
        [...document.querySelectorAll(".keep[aria-pressed=true]")].map((it) => it.ariaLabel).join(),
      );
      if (kept !== "Keep pot 3") fail(`a click on pot 3's word pressed "${kept}"`);
    }
  }
});
