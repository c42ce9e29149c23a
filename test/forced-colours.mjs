#!/usr/bin/env node
// Opens the built page in Chromium with forced colours on, which a page test can't do, and checks
// each piece of text against the pixels behind it.
import { spawn } from "node:child_process";
import { mkdtempSync, readFileSync, rmSync } from "node:fs";
import { createServer } from "node:http";
import { tmpdir } from "node:os";
import { extname, join } from "node:path";

// The least contrast that WCAG allows for ordinary text.
const leastContrast = 4.5;

const types = { ".html": "text/html", ".js": "text/javascript", ".css": "text/css" };
const server = createServer((request, response) => {
  const file = join(process.env.SITE, request.url === "/" ? "index.html" : request.url);
  try {
    const body = readFileSync(file);
    response.writeHead(200, { "content-type": types[extname(file)] ?? "text/plain" }).end(body);
  } catch {
    response.writeHead(404).end();
  }
}).listen(0, "127.0.0.1");

const profile = mkdtempSync(join(tmpdir(), "forced-colours-"));
const chromium = spawn(
  process.env.CHROME ?? process.env.CHROME_PATH ?? "chromium",
  ["--headless", "--no-sandbox", "--remote-debugging-pipe", `--user-data-dir=${profile}`],
  { stdio: ["ignore", "ignore", "ignore", "pipe", "pipe"], timeout: 120_000 },
);
const closed = new Promise(resolve => chromium.on("close", resolve));

// The DevTools protocol, in which each message is JSON that ends with a zero byte.
const waiting = new Map();
let lastId = 0, unread = "", sessionId;
chromium.stdio[4].setEncoding("utf8").on("data", chunk => {
  const messages = (unread + chunk).split("\0");
  unread = messages.pop();
  for (const message of messages.map(text => JSON.parse(text))) waiting.get(message.id)?.(message);
});

async function send(method, params = {}) {
  const id = ++lastId;
  chromium.stdio[3].write(JSON.stringify({ id, method, params, sessionId }) + "\0");
  const reply = await Promise.race([new Promise(resolve => waiting.set(id, resolve)), closed]);
  if (!reply?.result) throw new Error(`${method}: ${reply?.error.message ?? "Chromium stopped"}`);
  return reply.result;
}

async function inPage(code, ...values) {
  const expression = `(${code})(...${JSON.stringify(values)})`;
  const reply = await send("Runtime.evaluate", { expression, awaitPromise: true, returnByValue: true });
  if (reply.exceptionDetails) throw new Error(reply.exceptionDetails.exception.description);
  return reply.result.value;
}

async function until(selector) {
  while (!(await inPage(selector => !!document.querySelector(selector), selector))) {
    await new Promise(resolve => setTimeout(resolve, 50));
  }
}

// The desk takes no order for a moment after the last one.
async function click(selector) {
  await until(`${selector}:not(:disabled, [aria-disabled="true"])`);
  await inPage(selector => document.querySelector(selector).click(), selector);
}

// Runs in the page. What's behind a text is the commonest colour in its box, since the browser may
// draw a plate there that no style tells of.
async function measure(selector, picture) {
  const image = await createImageBitmap(new Blob([Uint8Array.from(atob(picture), c => c.charCodeAt(0))]));
  const canvas = new OffscreenCanvas(image.width, image.height).getContext("2d");
  canvas.drawImage(image, 0, 0);

  const luminance = colour => [0.2126, 0.7152, 0.0722].reduce((sum, weight, i) => {
    const level = colour[i] / 255;
    return sum + weight * (level <= 0.04045 ? level / 12.92 : ((level + 0.055) / 1.055) ** 2.4);
  }, 0.05);

  function commonest({ x, y, width, height }) {
    const { data } = canvas.getImageData(x, y, width, height), counts = new Map();
    for (let i = 0; i < data.length; i += 4) {
      const colour = data.slice(i, i + 3).join();
      counts.set(colour, (counts.get(colour) ?? 0) + 1);
    }
    return [...counts].sort((a, b) => b[1] - a[1])[0][0].split(",");
  }

  const opacity = element => element ? getComputedStyle(element).opacity * opacity(element.parentElement) : 1;

  function ink(element, behind) {
    const dot = new OffscreenCanvas(1, 1).getContext("2d"), style = getComputedStyle(element);
    dot.fillStyle = `rgb(${behind})`;
    dot.fillRect(0, 0, 1, 1);
    dot.fillStyle = element instanceof SVGElement ? style.fill : style.color;
    dot.globalAlpha = opacity(element);
    dot.fillRect(0, 0, 1, 1);
    return dot.getImageData(0, 0, 1, 1).data;
  }

  const found = [], range = document.createRange();
  const texts = document.createTreeWalker(document.body, NodeFilter.SHOW_TEXT);
  while (texts.nextNode()) {
    const text = texts.currentNode.data.trim(), element = texts.currentNode.parentElement;
    range.selectNode(texts.currentNode);
    const box = range.getClientRects()[0];
    if (!text || !element.closest(selector) || !box || box.width < 1) continue;
    const behind = commonest(box), ratio = luminance(ink(element, behind)) / luminance(behind);
    found.push({ text, contrast: Math.max(ratio, 1 / ratio) });
  }
  return found;
}

function expect(isTrue, complaint) {
  if (isTrue) return;
  console.error(complaint);
  process.exitCode = 1;
}

async function expectReadable(screen, selector = "body") {
  await until(selector);
  const { data } = await send("Page.captureScreenshot");
  const found = await inPage(measure, selector, data);
  const faint = found.filter(one => one.contrast < leastContrast).map(one => one.text);
  expect(found.length > 0, `${screen}: there's no text`);
  expect(faint.length === 0, `${screen}: can't read ${[...new Set(faint)].join(" | ")}`);
}

async function check(theme) {
  const features = Object.entries({
    "forced-colors": "active", "prefers-color-scheme": theme, "prefers-reduced-motion": "reduce",
  }).map(([name, value]) => ({ name, value }));
  sessionId = undefined;
  const { browserContextId } = await send("Target.createBrowserContext");
  const { targetId } = await send("Target.createTarget", { url: "about:blank", browserContextId });
  ({ sessionId } = await send("Target.attachToTarget", { targetId, flatten: true }));
  await send("Emulation.setEmulatedMedia", { features });
  await send("Emulation.setDeviceMetricsOverride", {
    width: 1400, height: 2200, deviceScaleFactor: 1, mobile: false,
  });
  await send("Page.navigate", { url: `http://127.0.0.1:${server.address().port}/` });
  await until(".ticket");

  await expectReadable(`${theme}, the first question`);
  const [open, other] = await inPage(() => [...document.querySelectorAll(".ticket")].map(ticket => {
    const { background, border, outline } = getComputedStyle(ticket);
    return [background, border, outline].join();
  }));
  expect(open !== other, `${theme}: the open ticket looks like the other`);

  await click(".best-chain button");
  await expectReadable(`${theme}, a ticked chain`);

  // These orders bring up knock-on and last trains, and strand some people.
  for (const choice of ["go", "go", "hold", "go", "go", "go", "go"]) {
    await click(`.choice.${choice} button`);
    await expectReadable(`${theme}, after ${choice}`);
  }

  await until(".report .primary:enabled");
  await expectReadable(`${theme}, the report`);
  for (const [position, name] of [[2, "Evenings"], [3, "Help"]]) {
    await click(`.tools button:nth-child(${position})`);
    await expectReadable(`${theme}, ${name}`, "dialog[open]");
    await inPage(() => document.querySelector("dialog").requestClose());
  }
}

try {
  for (const theme of ["light", "dark"]) await check(theme);
} finally {
  chromium.stdio[3].end();  // Chromium then shuts down in good order.
  await closed;
  server.close();
  rmSync(profile, { recursive: true, force: true, maxRetries: 5 });
}
