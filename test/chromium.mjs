// Opens the built site in Chromium, for the scripts that need what a page test can't do.
import assert from "node:assert/strict";
import { spawn } from "node:child_process";
import { once } from "node:events";
import { mkdtemp, readFile, rm } from "node:fs/promises";
import { createServer } from "node:http";
import { tmpdir } from "node:os";
import { extname, join } from "node:path";
import { setTimeout as sleep } from "node:timers/promises";

const types = { ".html": "text/html", ".js": "text/javascript", ".css": "text/css" };
const replies = [];
let chromium, sessionId;

export async function sendToBrowser(method, params, sessionId) {
  const { result, error } = await new Promise(resolve => {
    chromium.stdio[3].write(JSON.stringify({ id: replies.push(resolve) - 1, sessionId, method, params }) + "\0");
  });
  assert.equal(error, undefined);
  return result;
}

export const send = (method, params) => sendToBrowser(method, params, sessionId);

export async function evaluate(expression) {
  const { result, exceptionDetails } = await send("Runtime.evaluate", { expression, awaitPromise: true, returnByValue: true });
  assert.equal(exceptionDetails, undefined);
  return result.value;
}

export async function until(condition) {
  for (let tries = 0; !(await evaluate(condition)); tries++) {
    assert(tries < 600, `never true: ${condition}`);
    await sleep(50);
  }
}

export async function click(selector) {
  await until(`document.querySelector('${selector}') !== null`);
  await evaluate(`document.querySelector('${selector}').click()`);
}

// From now on the page has a frame only in `passTime`, so a slow machine plays the same game.
export async function holdFrames() {
  await evaluate(`{
    window.heldFrames = [];
    window.requestAnimationFrame = callback => heldFrames.push(callback);
  }`);
  await until("heldFrames.length > 0");
  await evaluate("window.frameTime = Math.ceil(performance.now())");
  await passTime(100);
}

// There's a frame each tenth of a second, which is the fewest that keep up with the clock.
export async function passTime(milliseconds) {
  for (let passed = 0; passed < milliseconds; passed += 100) {
    await evaluate("frameTime += 100; heldFrames.splice(0).forEach(callback => callback(frameTime))");
  }
}

export const textOf = selector => evaluate(`document.querySelector('${selector}')?.textContent`);

// An expression for what's on the canvas. It reads a copy, since the browser stops accelerating a
// canvas that's often read.
export const canvasPixels = `(() => {
  const canvas = document.querySelector("canvas");
  const copy = new OffscreenCanvas(canvas.width, canvas.height).getContext("2d", { willReadFrequently: true });
  copy.drawImage(canvas, 0, 0);
  return copy.getImageData(0, 0, canvas.width, canvas.height);
})()`;

// Where the ball is in the window. It's the only thing that's pure white.
export const findBall = () => evaluate(`{
  const { data, width } = ${canvasPixels};
  let count = 0, x = 0, y = 0;
  new Uint32Array(data.buffer).forEach((color, at) => {
    if (color === 0xffffffff) { count++; x += at % width + 0.5; y += Math.floor(at / width) + 0.5 }
  });
  ({ x: x / count, y: y / count + document.querySelector("canvas").getBoundingClientRect().y });
}`);

// Takes the steps on a freshly opened page, and then closes the browser.
export async function withPage(steps) {
  const server = createServer(async (request, response) => {
    const path = request.url === "/" ? "/index.html" : request.url;
    const body = await readFile(join(process.env.SITE, path)).catch(() => null);
    response.writeHead(body ? 200 : 404, { "content-type": types[extname(path)] ?? "" }).end(body);
  }).listen(0, "127.0.0.1");

  const profile = await mkdtemp(join(tmpdir(), "handcart-"));
  chromium = spawn(
    process.env.CHROME_PATH ?? process.env.CHROME ?? "chromium",
    ["--headless", "--no-sandbox", "--remote-debugging-pipe", `--user-data-dir=${profile}`],
    { stdio: ["ignore", "ignore", "ignore", "pipe", "pipe"], timeout: 240_000 },
  );

  // Chromium's messages each end in a zero byte.
  let unread = "";
  chromium.stdio[4].on("data", bytes => {
    const messages = (unread + bytes).split("\0");
    unread = messages.pop();
    for (const message of messages.map(text => JSON.parse(text))) replies[message.id]?.(message);
  });

  try {
    const { targetId } = await sendToBrowser("Target.createTarget", { url: `http://127.0.0.1:${server.address().port}/` });
    ({ sessionId } = await sendToBrowser("Target.attachToTarget", { targetId, flatten: true }));
    await send("Emulation.setDeviceMetricsOverride", { width: 1280, height: 720, deviceScaleFactor: 1, mobile: false });
    await until(`document.querySelector(".panel") !== null`);
    await steps();
  } finally {
    chromium.kill();
    await once(chromium, "exit");
    server.close();
    await rm(profile, { recursive: true, force: true, maxRetries: 10 });
  }
}
