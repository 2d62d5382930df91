// Opens the built site in Chromium, for the settings that a page test's tab doesn't have: the
// browser's font size, and forced colors. The scripts beside this file share it.
import { spawn, spawnSync } from "node:child_process";
import { once } from "node:events";
import fs from "node:fs";
import http from "node:http";
import os from "node:os";
import path from "node:path";

// Moon, Crane and Vega share the third break, Shell and Lace the first, and Frost has the second.
const knownGarden = { breaks: ["third", "first", "third", "second", "first", "third"] };

// What the gardener in site/src/rules/breeder.tests leaves: 52 plants, a full fence and the lamp.
export const finishedGarden = JSON.parse(
  fs.readFileSync(new URL("finished_garden.json", import.meta.url)),
);

const contentTypes = {
  ".html": "text/html",
  ".css": "text/css",
  ".js": "text/javascript",
  ".svg": "image/svg+xml",
};

async function serve(folder) {
  const server = http.createServer((request, response) => {
    const { pathname } = new URL(request.url, "http://127.0.0.1");
    const file = path.join(folder, pathname === "/" ? "index.html" : pathname);
    if (!fs.existsSync(file)) return response.writeHead(404).end();
    response.writeHead(200, { "content-type": contentTypes[path.extname(file)] ?? "text/plain" });
    response.end(fs.readFileSync(file));
  });
  await once(server.listen(0, "127.0.0.1"), "listening");
  return server;
}

function findChromium() {
  const { CHROME, CHROME_PATH } = process.env;
  return [CHROME, CHROME_PATH, "chromium", "chromium-browser", "google-chrome"].find(
    (name) => name && spawnSync(name, ["--version"]).status === 0,
  );
}

// Speaks the DevTools protocol over Chromium's pipes, where a zero byte ends each message.
function connect(chromium) {
  const waiting = new Map();
  let lastId = 0;
  let unread = "";
  chromium.stdio[4].setEncoding("utf8").on("data", (text) => {
    const messages = (unread + text).split("\0");
    unread = messages.pop();
    for (const message of messages.map((it) => JSON.parse(it))) {
      waiting.get(message.id ?? message.method)?.(message);
    }
  });

  const next = (key) => new Promise((resolve) => waiting.set(key, resolve));
  async function send(method, params, sessionId) {
    const id = ++lastId;
    chromium.stdio[3].write(JSON.stringify({ id, method, params, sessionId }) + "\0");
    const { result, error } = await next(id);
    if (error) throw new Error(`${method}: ${error.message}`);
    return result;
  }

  return { send, next };
}

// This runs in the page before it loads, so that each pod has the same luck on every run.
function fixLuck() {
  let state = 1;
  crypto.getRandomValues = (numbers) => {
    numbers.forEach((_, at) => (numbers[at] = state = (state * 48271) % 2147483647));
    return numbers;
  };
}

// This runs in the page too. A dialog fades in, even with reduced motion.
async function settle() {
  await new Promise(requestAnimationFrame);
  for (const it of document.getAnimations()) it.finish();
}

class Tab {
  constructor(send, next, address) {
    Object.assign(this, { send, next, address });
  }

  // Runs a function in the page, once it has been drawn and has settled.
  async run(code, ...args) {
    const { result, exceptionDetails } = await this.send("Runtime.evaluate", {
      expression: `(${settle})().then(() => (${code})(...${JSON.stringify(args)}))`,
      awaitPromise: true,
      returnByValue: true,
    });
    if (exceptionDetails) throw new Error(exceptionDetails.exception.description);
    return result.value;
  }

  async visit(address) {
    const loaded = this.next("Page.loadEventFired");
    await this.send("Page.navigate", { url: address });
    await loaded;
  }

  // `forcedColors` is "dark", "light" or left out.
  async open({ garden = knownGarden, fontSize = 16, forcedColors, width = 1280, height = 800 }) {
    await this.visit(`${this.address}/icon.svg`);
    await this.run((text) => localStorage.setItem("garden", text), JSON.stringify(garden));
    await this.send("Page.setFontSizes", { fontSizes: { standard: fontSize } });
    await this.send("Emulation.setEmulatedMedia", {
      features: [
        { name: "prefers-reduced-motion", value: "reduce" },
        { name: "forced-colors", value: forcedColors ? "active" : "none" },
        { name: "prefers-color-scheme", value: forcedColors ?? "light" },
      ],
    });
    await this.resize(width, height);
    await this.visit(this.address);
    while (!(await this.run(() => document.querySelector(".shelf") !== null)));
  }

  async resize(width, height) {
    const metrics = { width, height, deviceScaleFactor: 1, mobile: false };
    await this.send("Emulation.setDeviceMetricsOverride", metrics);
  }

  async clickAt({ x, y }) {
    for (const type of ["mousePressed", "mouseReleased"]) {
      await this.send("Input.dispatchMouseEvent", { type, x, y, button: "left", clickCount: 1 });
    }
  }

  // Presses the buttons that have these names, wherever they are.
  async press(...names) {
    for (const name of names) {
      await this.run((name) => {
        const scope = document.querySelector(":modal") ?? document;
        const buttons = [...scope.querySelectorAll("button")];
        const button = buttons.find((it) => (it.ariaLabel ?? it.textContent.trim()) === name);
        if (!button) throw new Error(`no button is named ${name}`);
        button.click();
      }, name);
    }
  }

  // The red, green and blue of each pixel in a part of the window, as it's painted.
  async pixels({ x, y, width, height }) {
    const [left, top] = await this.run(() => [scrollX, scrollY]);
    const clip = { x: x + left, y: y + top, width, height, scale: 1 };
    const { data } = await this.send("Page.captureScreenshot", { clip });
    return this.run(async (base64) => {
      const bytes = Uint8Array.from(atob(base64), (it) => it.charCodeAt(0));
      const picture = await createImageBitmap(new Blob([bytes]));
      const canvas = new OffscreenCanvas(picture.width, picture.height).getContext("2d");
      canvas.drawImage(picture, 0, 0);
      const { data } = canvas.getImageData(0, 0, picture.width, picture.height);
      const pixel = (at) => [...data.slice(at * 4, at * 4 + 3)];
      return Array.from({ length: data.length / 4 }, (_, at) => pixel(at));
    }, data);
  }

  async grow(mother, father) {
    await this.press(`Take pollen from ${father}`, `Pollinate ${mother}`);
    await this.press("Water them all", "Stake them all");
  }
}

// Runs `steps` with a tab, and a function that notes a fault. The script fails if there were any.
export async function inChromium(steps) {
  const program = findChromium();
  if (!program) return fs.writeFileSync(process.env.SKIP_FILE, "Chromium wasn't found.");

  const server = await serve(process.env.SITE);
  const profile = fs.mkdtempSync(path.join(os.tmpdir(), "garden-"));
  const flags = ["--headless", "--remote-debugging-pipe", `--user-data-dir=${profile}`];
  flags.push("--disable-background-networking");
  if (process.env.STET_NO_BROWSER_SANDBOX) flags.push("--no-sandbox");
  const chromium = spawn(program, flags, {
    stdio: ["ignore", "ignore", "ignore", "pipe", "pipe"],
    timeout: 300_000,
  });
  const exited = once(chromium, "exit");
  const { send, next } = connect(chromium);

  async function openTab() {
    const { targetId } = await send("Target.createTarget", { url: "about:blank" });
    const { sessionId } = await send("Target.attachToTarget", { targetId, flatten: true });
    await send("Page.enable", {}, sessionId);
    await send("Page.addScriptToEvaluateOnNewDocument", { source: `(${fixLuck})()` }, sessionId);
    const address = `http://127.0.0.1:${server.address().port}`;
    return new Tab((method, params) => send(method, params, sessionId), next, address);
  }

  const faults = [];
  try {
    await Promise.race([
      openTab().then((tab) => steps(tab, (fault) => faults.push(fault))),
      exited.then(() => Promise.reject(new Error("Chromium ended early."))),
    ]);
  } finally {
    // Chromium takes the end of its pipe as a request to close, and tidies up its helpers first.
    chromium.stdio[3].end();
    await exited;
    server.close();
    await fs.promises.rm(profile, { recursive: true, force: true, maxRetries: 10 });
  }

  for (const fault of faults) console.error(fault);
  if (faults.length > 0) process.exitCode = 1;
}
