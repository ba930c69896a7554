#!/usr/bin/env node
// Checks that all of each message can be read. A page test can't ask for an element's colors, so
// this opens the built site in Chromium.
import assert from "node:assert/strict";
import { spawn } from "node:child_process";
import { once } from "node:events";
import { existsSync, mkdtempSync, readFileSync, rmSync } from "node:fs";
import { createServer } from "node:http";
import { tmpdir } from "node:os";
import { extname, join } from "node:path";

const leastContrast = 4.5;

// These functions run in the page.

function fillStorage() {
  Storage.prototype.setItem = () => {
    throw new DOMException("It's full.", "QuotaExceededError");
  };
}

// Road 571 is soon lost, and with these frames each counts for as long as a frame can.
function hurry() {
  const request = requestAnimationFrame;
  let now = performance.now();
  window.requestAnimationFrame = (draw) => request(() => draw((now += 250)));
}

// Shows a notice, and a toast of each kind that the page has.
async function showMessages() {
  const find = async (selector) => {
    while (!document.querySelector(selector)) await new Promise((done) => setTimeout(done, 20));
    return document.querySelector(selector);
  };

  (await find("[aria-label=Mute]")).click();
  (await find(".start .primary")).click();
  for (const [kind, copy] of [["error", () => Promise.reject(Error())], ["success", async () => {}]]) {
    navigator.clipboard.writeText = copy;
    (await find(".results footer button:not([aria-busy=true])")).click();
    await find(`.toast[data-kind=${kind}]`);
  }
}

// Each text's contrast with the backgrounds behind it, by WCAG's formula.
function contrasts(selector) {
  const pen = new OffscreenCanvas(1, 1).getContext("2d");
  const luminance = (layers) => {
    for (const color of layers) {
      pen.fillStyle = color;
      pen.fillRect(0, 0, 1, 1);
    }

    const [red, green, blue] = [...pen.getImageData(0, 0, 1, 1).data]
      .map((byte) => byte / 255)
      .map((level) => (level <= 0.04045 ? level / 12.92 : ((level + 0.055) / 1.055) ** 2.4));
    return 0.2126 * red + 0.7152 * green + 0.0722 * blue;
  };

  const backgrounds = (element) =>
    element ? [...backgrounds(element.parentElement), getComputedStyle(element).backgroundColor] : [];

  const shown = [...document.querySelectorAll(selector)].filter((element) => element.checkVisibility());
  return shown.map((element) => {
    const behind = luminance(backgrounds(element)) + 0.05;
    const text = luminance([...backgrounds(element), getComputedStyle(element).color]) + 0.05;
    return [element.textContent, Math.max(text / behind, behind / text)];
  });
}

// The rest runs here.

const types = { ".html": "text/html", ".js": "text/javascript" };
const server = createServer((request, response) => {
  const path = new URL(request.url, "http://site").pathname;
  const file = join(process.env.SITE, path === "/" ? "index.html" : path);
  if (!existsSync(file)) return response.writeHead(404).end();
  response.writeHead(200, { "content-type": types[extname(file)] ?? "" }).end(readFileSync(file));
}).listen(0, "127.0.0.1");
await once(server, "listening");
const url = `http://127.0.0.1:${server.address().port}/?road=571`;

const profile = mkdtempSync(join(tmpdir(), "contrast-"));
const chromium = spawn(
  process.env.CHROME_PATH ?? "chromium",
  ["--headless", "--remote-debugging-pipe", `--user-data-dir=${profile}`]
    .concat(process.env.STET_NO_BROWSER_SANDBOX ? ["--no-sandbox"] : []),
  { stdio: ["ignore", "ignore", "ignore", "pipe", "pipe"], timeout: 180_000 },
);
const exited = once(chromium, "exit");

let lastId = 0;
let unread = "";
chromium.stdio[4].setEncoding("utf8").on("data", (text) => {
  const lines = (unread + text).split("\0");
  unread = lines.pop();
  for (const message of lines.map((line) => JSON.parse(line))) {
    chromium.emit(message.method ?? `reply ${message.id}`, message);
  }
});

async function next(name) {
  const [message] = await Promise.race([once(chromium, name), exited.then(() => [])]);
  assert.ok(message, `Chromium stopped before ${name}`);
  return message;
}

async function send(method, params, sessionId) {
  chromium.stdio[3].write(JSON.stringify({ id: ++lastId, method, params, sessionId }) + "\0");
  const { error, result } = await next(`reply ${lastId}`);
  assert.equal(error ?? result.exceptionDetails, undefined);
  return result;
}

async function check(scheme) {
  const { targetId } = await send("Target.createTarget", { url: "about:blank" });
  const { sessionId } = await send("Target.attachToTarget", { targetId, flatten: true });
  const tell = (method, params) => send(method, params, sessionId);
  const call = async (code, argument) => {
    const expression = `(${code})(${JSON.stringify(argument)})`;
    const reply = await tell("Runtime.evaluate", { expression, awaitPromise: true, returnByValue: true });
    return reply.result.value;
  };

  await tell("Page.enable");
  await tell("Emulation.setEmulatedMedia", { features: [{ name: "prefers-color-scheme", value: scheme }] });
  await Promise.all([next("Page.loadEventFired"), tell("Page.navigate", { url })]);
  await call(fillStorage);
  await call(hurry);
  await call(showMessages);

  const found = await call(contrasts, ":is(.toast, [role=alert]) :is(span, button)");
  assert.deepEqual(
    found.map(([text]) => text.split(" ")[0]),
    ["Copied.", "×", "This", "×", "Your", "Dismiss"],
  );
  assert.deepEqual(found.filter(([, contrast]) => contrast < leastContrast), [], `in ${scheme} mode: ${found}`);
  await send("Target.closeTarget", { targetId });
}

try {
  for (const scheme of ["light", "dark"]) await check(scheme);
} finally {
  chromium.kill();
  await exited;
  server.close();
  rmSync(profile, { recursive: true, force: true, maxRetries: 10 });
}
