#!/usr/bin/env node
// A high-contrast theme hides nothing that the gardener needs. This goes by the painted pixels.
import { finishedGarden, inChromium } from "./browser.mjs";

const [gold, purple, white] = [[0xf5, 0xbd, 0x1f], [0x7a, 0x35, 0xc2], [0xff, 0xfe, 0xfa]];

function contrast(a, b) {
  const linear = (byte) => (byte <= 10 ? byte / 3294.6 : ((byte / 255 + 0.055) / 1.055) ** 2.4);
  const light = ([r, g, b]) => 0.2126 * linear(r) + 0.7152 * linear(g) + 0.0722 * linear(b) + 0.05;
  return Math.max(light(a) / light(b), light(b) / light(a));
}

const isNear = (a, b) => a.every((byte, at) => Math.abs(byte - b[at]) <= 24);
const shareOf = (pixels, isCounted) => pixels.filter(isCounted).length / pixels.length;

// This runs in the page. The margin takes in a line's thickness, an outline or an arrow.
function boxOf(selector, margin = 12) {
  const element = document.querySelector(selector);
  element.scrollIntoView({ block: "center" });
  const { x, y, width, height } = element.getBoundingClientRect();
  return { x: x - margin, y: y - margin, width: width + 2 * margin, height: height + 2 * margin };
}

// The greatest contrast that something makes with what's behind it.
async function contrastOf(tab, selector) {
  const box = await tab.run(boxOf, selector.split("::")[0]);
  const shown = await tab.pixels(box);
  await tab.run((selector) => {
    document.adoptedStyleSheets = [new CSSStyleSheet()];
    document.adoptedStyleSheets[0].replaceSync(`${selector} { opacity: 0 !important }`);
  }, selector);
  const behind = await tab.pixels(box);
  await tab.run(() => void (document.adoptedStyleSheets = []));
  return shown.reduce((most, pixel, at) => Math.max(most, contrast(pixel, behind[at])), 1);
}

async function hasColor(tab, selector, color) {
  const pixels = await tab.pixels(await tab.run(boxOf, selector, 0));
  return shareOf(pixels, (pixel) => isNear(pixel, color)) > 0.25;
}

async function checkFirstCrosses(tab, fail, forcedColors) {
  await tab.open({ forcedColors, height: 1200 });
  await tab.grow("Moon", "Crane");
  await tab.grow("Moon", "Lace");
  const packets = ["moon", "shell", "crane", "frost", "lace", "vega"];
  const names = packets.map((it) => `[data-packet=${it}] text:not(.letter)`);
  for (const part of [...names, "line.same_break", ".chain li + li::before"]) {
    if ((await contrastOf(tab, part)) < 7) fail(`${part} doesn't stand out`);
  }

  async function countGoldLabels() {
    let count = 0;
    for (let pot = 0; pot < 16; pot++) count += await hasColor(tab, `[data-pot='${pot}']`, gold);
    return count;
  }

  if ((await countGoldLabels()) !== 16) fail("the sixteen Keeps aren't gold");
  await tab.press("Keep pot 3");
  if ((await countGoldLabels()) !== 0) fail("a Keep is still gold");
}

// This runs in the page. It gives a selector for one of each kind of thing whose color the browser
// may not have looked after: a drawing's words and lines, a shape that's made of a box, and words
// that have opted out of the theme.
function unforcedParts() {
  const kinds = new Map();
  const nameOf = (element) => [element.localName, ...element.classList].join(".");
  const scope = document.querySelector(":modal") ?? document.querySelector("main");
  for (const it of scope.querySelectorAll(":not(.log *, .toasts, input)")) {
    if (!it.checkVisibility() || it.matches("#scroller li:nth-child(n + 4) *")) continue;
    const kind = `${nameOf(it.parentElement)} ${nameOf(it)}`;
    const add = (element, pseudo = "") => {
      element.dataset.part ??= document.querySelectorAll("[data-part]").length;
      kinds.set(kind + pseudo, `[data-part='${element.dataset.part}']${pseudo}`);
    };
    const words = [...it.childNodes].find((it) => it instanceof Text && it.data.trim());
    if (it.matches("text, line, :empty:not(svg *)")) {
      add(it);
    } else if (words && getComputedStyle(it).forcedColorAdjust === "none") {
      const span = document.createElement("span");
      words.replaceWith(span);
      span.append(words);
      add(span);
    }
    for (const pseudo of it.matches("summary") ? [] : ["::before", "::after"]) {
      if (getComputedStyle(it, pseudo).content !== "none") add(it, pseudo);
    }
  }
  return [...kinds];
}

// How much of an element, and of what's just round it, is painted differently for having a class.
async function shareMarkedBy(tab, name) {
  const box = await tab.run(boxOf, `main .${name}`, 4);
  const marked = await tab.pixels(box);
  await tab.run((name) => document.querySelector(`main .${name}`).classList.remove(name), name);
  const plain = await tab.pixels(box);
  return shareOf(marked, (pixel, at) => !isNear(pixel, plain[at]));
}

async function checkEveryPart(tab, fail, forcedColors) {
  async function checkParts() {
    for (const [kind, selector] of await tab.run(unforcedParts)) {
      if ((await contrastOf(tab, selector)) < 4.5) fail(`${kind} doesn't stand out`);
    }
  }

  await tab.open({ forcedColors, height: 1200 });
  await tab.grow("Moon", "Lace");
  await tab.press("Take pollen from Moon");
  await checkParts();

  // Bold words aren't enough for a label, but a ring is for the card that gave the pollen.
  for (const [name, least] of [["new", 0.25], ["wanted", 0.25], ["giving", 0.04]]) {
    if ((await shareMarkedBy(tab, name)) < least) fail(`what's ${name} looks like the others`);
  }

  await tab.open({ garden: finishedGarden, forcedColors, height: 1200 });
  await tab.run(() => document.querySelector("[role=switch]").click());
  await tab.grow("Ren", "Ren");
  await tab.press("Keep pot 1", "star");
  await checkParts();
  await tab.run(() => document.querySelector(".pot").click());
  await checkParts();
  await tab.press("Close", "Open Ren's page");
  await checkParts();
}

async function checkFlowers(tab, fail, forcedColors) {
  await tab.open({ forcedColors, height: 1200 });
  await tab.grow("Moon", "Lace");
  await tab.press("Take pollen from Moon");
  for (const [place, color] of [[".pot", purple], [".wanted", purple], [".packets", white]]) {
    if (!(await hasColor(tab, `${place} .field`, color))) fail(`a flower in ${place} is recolored`);
  }

  await tab.press("Pot 3: Purple");
  if (!(await hasColor(tab, ".portrait:nth-child(2) i", purple))) fail("a swatch isn't purple");
}

await Promise.all(
  ["dark", "light"].map((theme) =>
    inChromium(async (tab, note) => {
      const fail = (fault) => note(`In a ${theme} theme, ${fault}`);
      await checkFirstCrosses(tab, fail, theme);
      await checkEveryPart(tab, fail, theme);
      await checkFlowers(tab, fail, theme);
    }),
  ),
);
