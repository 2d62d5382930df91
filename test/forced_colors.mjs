#!/usr/bin/env node
// A high-contrast theme hides nothing that the gardener needs. This goes by the painted pixels.
import { inChromium } from "./browser.mjs";

function contrast(a, b) {
  const linear = (byte) => (byte <= 10 ? byte / 3294.6 : ((byte / 255 + 0.055) / 1.055) ** 2.4);
  const light = ([r, g, b]) => 0.2126 * linear(r) + 0.7152 * linear(g) + 0.0722 * linear(b) + 0.05;
  return Math.max(light(a) / light(b), light(b) / light(a));
}

const isNear = (a, b) => a.every((byte, at) => Math.abs(byte - b[at]) <= 24);
const shareOf = (pixels, isCounted) => pixels.filter(isCounted).length / pixels.length;

// This runs in the page. The margin takes in a line's thickness, an outline or an arrow.
function boxOf(selector, margin = 12) {
  const element = document.querySelector(selector);
  element.scrollIntoView({ block: "center" });
  const { x, y, width, height } = element.getBoundingClientRect();
  return { x: x - margin, y: y - margin, width: width + 2 * margin, height: height + 2 * margin };
}

// The greatest contrast that something makes with what's behind it.
async function contrastOf(tab, selector) {
  const box = await tab.run(boxOf, selector.split("::")[0]);
  const shown = await tab.pixels(box);
  await tab.run((selector) => {
    document.adoptedStyleSheets = [new CSSStyleSheet()];
    document.adoptedStyleSheets[0].replaceSync(`${selector} { opacity: 0 !important }`);
  }, selector);
  const behind = await tab.pixels(box);
  await tab.run(() => void (document.adoptedStyleSheets = []));
  return shown.reduce((most, pixel, at) => Math.max(most, contrast(pixel, behind[at])), 1);
}

async function isGold(tab, selector) {
  const pixels = await tab.pixels(await tab.run(boxOf, selector, 0));
  return shareOf(pixels, (pixel) => isNear(pixel, [0xf5, 0xbd, 0x1f])) > 0.25;
}

async function checkFirstCrosses(tab, fail, forcedColors) {
  await tab.open({ forcedColors, height: 1200 });
  await tab.grow("Moon", "Crane");
  await tab.grow("Moon", "Lace");
  const packets = ["moon", "shell", "crane", "frost", "lace", "vega"];
  const names = packets.map((it) => `[data-packet=${it}] text:not(.letter)`);
  for (const part of [...names, "line.same_break", ".chain li + li::before"]) {
    if ((await contrastOf(tab, part)) < 7) fail(`${part} doesn't stand out`);
  }

  async function countGoldLabels() {
    let count = 0;
    for (let pot = 0; pot < 16; pot++) count += await isGold(tab, `[data-pot='${pot}']`);
    return count;
  }

  if ((await countGoldLabels()) !== 16) fail("the sixteen Keeps aren't gold");
  await tab.press("Keep pot 3");
  if ((await countGoldLabels()) !== 0) fail("a Keep is still gold");
}

await Promise.all(
  ["dark", "light"].map((theme) =>
    inChromium(async (tab, note) => {
      const fail = (fault) => note(`In a ${theme} theme, ${fault}`);
      await checkFirstCrosses(tab, fail, theme);
    }),
  ),
);
