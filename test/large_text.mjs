#!/usr/bin/env node
// The page fits its window, whatever font size the browser is set to.
import { finishedGarden, inChromium } from "./browser.mjs";

// The functions down to `tightestWidths` run in the page. This one looks at the dialog, if one is
// open.
function faultsOfLayout() {
  // Once the page is scrolled, the line of advice lies over it on purpose.
  scrollTo(0, 0);

  const faults = [];
  const scope = document.querySelector(":modal") ?? document.body;
  const all = (selector) => [...scope.querySelectorAll(selector)];
  const box = (element) => element.getBoundingClientRect();
  const holds = (outer, inner) =>
    outer.left <= inner.left + 0.5 && inner.right <= outer.right + 0.5;
  const overlap = (a, b) =>
    Math.min(a.right, b.right) - Math.max(a.left, b.left) > 0.5 &&
    Math.min(a.bottom, b.bottom) - Math.max(a.top, b.top) > 0.5;

  for (const it of [document.documentElement, ...all("#scroller, .potless ul"), scope]) {
    if (it.scrollWidth > it.clientWidth) faults.push(`${it.id || it.localName} scrolls sideways`);
  }

  for (const place of all(".tray li")) {
    const [pot, label] = [box(place.querySelector(".pot")), place.querySelector(".keep")];
    if (pot.width < 44) faults.push("a pot is under 44 pixels wide");
    if (label && !(holds(pot, box(label)) && pot.bottom <= box(label).top)) {
      faults.push("a label isn't under its pot");
    }
  }

  // Each line of words, less the space above and below its letters. The table of past crosses may
  // scroll sideways, and it's only in a list that scrolls that lines can lie out of sight.
  const lines = [];
  const texts = document.createTreeWalker(scope, NodeFilter.SHOW_TEXT);
  while (texts.nextNode()) {
    const [element, text] = [texts.currentNode.parentElement, texts.currentNode.data.trim()];
    const isShown = element.checkVisibility({ contentVisibilityAuto: true });
    if (!text || !isShown || element.closest("table, .sr-only")) continue;
    const range = new Range();
    range.selectNode(texts.currentNode);
    const frame = element.closest(".forecast .look, button, .panel, dialog, .page");
    const list = element.closest("#scroller, .potless ul");
    for (const { x, y, width, height } of range.getClientRects()) {
      const line = new DOMRect(x, y + height / 5, width, height * 0.6);
      if (!holds(box(frame), line)) faults.push(`"${text}" runs out of its ${frame.localName}`);
      lines.push({ text, line, list });
    }
  }

  const corners = all(".corner svg").map((it) => ({
    text: "a card's button",
    line: box(it),
    list: it.closest("#scroller"),
  }));
  for (const [at, a] of lines.entries()) {
    for (const b of [...lines.slice(at + 1), ...corners]) {
      if (a.list !== b.list) continue;
      if (overlap(a.line, b.line)) faults.push(`"${a.text}" meets "${b.text}"`);
    }
  }

  return [...new Set(faults)];
}

// Painting would take most of the time, and only the layout is looked at.
function stopPainting() {
  document.body.style.opacity = 0;
}

// This tells one arrangement of columns from another.
function arrangement() {
  const grids = document.querySelectorAll(".workspace, .fence, .plants, .toggles, .tray, .leaves");
  return [...grids].map((it) => getComputedStyle(it).gridTemplateColumns.split(" ").length).join();
}

function middleOfThirdLabel() {
  const label = document.querySelector("[aria-label='Keep pot 3']");
  label.scrollIntoView({ block: "center" });
  const range = new Range();
  range.selectNodeContents(label);
  const { x, y, width, height } = range.getBoundingClientRect();
  return { x: x + width / 2, y: y + height / 2 };
}

function heightOfPage() {
  return Math.ceil(document.querySelector("main").getBoundingClientRect().bottom);
}

function keptPots() {
  const labels = document.querySelectorAll(".keep[aria-pressed=true]");
  return [...labels].map((it) => it.ariaLabel).join();
}

// An arrangement is tightest in the narrowest window that has it, so this finds each of those.
async function tightestWidths(tab) {
  async function arrangementAt(width) {
    await tab.resize(width, 800);
    return tab.run(arrangement);
  }

  async function changesBetween(narrow, wide, atNarrow, atWide) {
    if (atNarrow === atWide) return [];
    if (wide - narrow === 1) return [wide];
    const middle = Math.floor((narrow + wide) / 2);
    const atMiddle = await arrangementAt(middle);
    return [
      ...(await changesBetween(narrow, middle, atNarrow, atMiddle)),
      ...(await changesBetween(middle, wide, atMiddle, atWide)),
    ];
  }

  return changesBetween(320, 1920, await arrangementAt(320), await arrangementAt(1920));
}

// Each of these goes on from the one before, unless it opens a garden.
const screens = {
  "a new garden": (tab, fontSize) => tab.open({ fontSize }),
  "a growing tray, and a plant at the shelf's foot": async (tab) => {
    const sowing = ["Take pollen from Lace", "Pollinate Moon", "Water them all", "Stake pot 3"];
    await tab.press(...sowing, "Keep pot 3", "Keep pot 3", "Tip out the tray", ...sowing);
  },
  "a close-up": (tab) => tab.press("Stake them all", "Pot 3: Purple"),
  "a finished garden, with long names and forecasts": async (tab, fontSize) => {
    await tab.open({ garden: finishedGarden, fontSize });
    for (let tray = 0; tray < 3; tray++) {
      await tab.grow("Ren", "Ren");
      await tab.run(() => document.querySelectorAll(".keep").forEach((it) => it.click()));
    }
    await tab.press("Take pollen from Ren");
  },
  "a plant's page": (tab) => tab.press("Open Midori 2's page"),
  "a tree whose plants hide a lot": (tab) => tab.press("Close", "Open Ren's page"),
  "a hint": (tab) => tab.press("Close", "Crimson crown: on the fence"),
};

async function checkThirdPot(tab, note, fontSize) {
  for (const width of [721, 768, 1200, 1280]) {
    const fail = (fault) => note(`Font size ${fontSize}, ${width} wide: ${fault}`);
    await tab.open({ fontSize, width });
    await tab.grow("Moon", "Lace");
    (await tab.run(faultsOfLayout)).forEach(fail);

    await tab.clickAt(await tab.run(middleOfThirdLabel));
    const kept = await tab.run(keptPots);
    if (kept !== "Keep pot 3") fail(`a click on pot 3's word pressed "${kept}"`);
  }
}

// The second window is just as tall as the page, so one more card could bring a scroll bar, which
// would narrow the tray. A page test's tab has no scroll bars.
async function checkSecondClick(tab, note, fontSize) {
  for (const [width, height] of [[390, 844], [48 * fontSize, undefined]]) {
    await tab.open({ fontSize, width, height: height ?? 4000 });
    await tab.grow("Moon", "Lace");
    await tab.press("Keep pot 9", "Keep pot 10");
    await tab.resize(width, height ?? (await tab.run(heightOfPage)));

    const spot = await tab.run(middleOfThirdLabel);
    for (const wanted of ["Keep pot 3,Keep pot 9,Keep pot 10", "Keep pot 9,Keep pot 10"]) {
      await tab.clickAt(spot);
      const kept = await tab.run(keptPots);
      if (kept !== wanted) note(`Font size ${fontSize}, ${width} wide: two clicks left "${kept}"`);
    }
  }
}

async function checkEveryScreen(tab, note, fontSize) {
  await tab.open({ fontSize });
  await tab.grow("Moon", "Lace");
  await tab.press("Keep pot 1");
  await tab.run(stopPainting);
  const widths = [320, 360, 390, ...(await tightestWidths(tab)), 1920];
  for (const [screen, reach] of Object.entries(screens)) {
    await reach(tab, fontSize);
    await tab.run(stopPainting);
    for (const width of widths) {
      await tab.resize(width, 800);
      for (const fault of await tab.run(faultsOfLayout)) {
        note(`Font size ${fontSize}, ${width} wide, ${screen}: ${fault}`);
      }
    }
  }
}

await Promise.all(
  [16, 20, 24].map((fontSize) =>
    inChromium(async (tab, note) => {
      await checkThirdPot(tab, note, fontSize);
      await checkSecondClick(tab, note, fontSize);
      await checkEveryScreen(tab, note, fontSize);
    }),
  ),
);
