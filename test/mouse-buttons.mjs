#!/usr/bin/env node
// A page test can't hold the right button or two at once, or see whether the browser's menu would
// open. So this does those in Chromium, on the built site.
import assert from "node:assert/strict";
import { spawn } from "node:child_process";
import { once } from "node:events";
import { mkdtemp, readFile, rm } from "node:fs/promises";
import { createServer } from "node:http";
import { tmpdir } from "node:os";
import { extname, join } from "node:path";
import { setTimeout as sleep } from "node:timers/promises";

const types = { ".html": "text/html", ".js": "text/javascript", ".css": "text/css" };
const server = createServer(async (request, response) => {
  const path = request.url === "/" ? "/index.html" : request.url;
  const body = await readFile(join(process.env.SITE, path)).catch(() => null);
  response.writeHead(body ? 200 : 404, { "content-type": types[extname(path)] ?? "" }).end(body);
}).listen(0, "127.0.0.1");

const profile = await mkdtemp(join(tmpdir(), "mouse-buttons-"));
const chromium = spawn(
  process.env.CHROME_PATH ?? process.env.CHROME ?? "chromium",
  ["--headless", "--no-sandbox", "--remote-debugging-pipe", "--window-size=1100,700", `--user-data-dir=${profile}`],
  { stdio: ["ignore", "ignore", "ignore", "pipe", "pipe"], timeout: 120_000 },
);

// Chromium's messages each end in a zero byte.
const replies = [];
let unread = "", sessionId;
chromium.stdio[4].on("data", bytes => {
  const messages = (unread + bytes).split("\0");
  unread = messages.pop();
  for (const message of messages.map(text => JSON.parse(text))) replies[message.id]?.(message);
});

async function send(method, params) {
  const { result, error } = await new Promise(resolve => {
    chromium.stdio[3].write(JSON.stringify({ id: replies.push(resolve) - 1, sessionId, method, params }) + "\0");
  });
  assert.equal(error, undefined);
  return result;
}

const evaluate = async expression => (await send("Runtime.evaluate", { expression })).result.value;

async function until(condition) {
  for (let tries = 0; !(await evaluate(condition)); tries++) {
    assert(tries < 600, `never true: ${condition}`);
    await sleep(50);
  }
}

const bits = { left: 1, right: 2 };
let buttons = 0;

// Presses the button if it's up, and lets go if it's down.
async function toggle(button) {
  buttons ^= bits[button];
  const type = buttons & bits[button] ? "mousePressed" : "mouseReleased";
  await send("Input.dispatchMouseEvent", { type, button, buttons, x: 300, y: 200, clickCount: 1 });
}

async function expectHeld(wanted) {
  const held = `[...document.querySelectorAll("[aria-pressed=true]")].map(button => button.textContent)`;
  await until(`document.querySelector(".kick") && ${held}.join() === "${wanted}"`);
}

async function click(selector) {
  await until(`document.querySelector('${selector}') !== null`);
  await evaluate(`document.querySelector('${selector}').click()`);
}

async function kickOff() {
  await click('[aria-label="Start over"]');
  await click(".panel .primary");
  await expectHeld("");
}

const wouldMenuOpen = () => evaluate(`document.querySelector("canvas").dispatchEvent(
  new PointerEvent("contextmenu", { bubbles: true, cancelable: true, button: 2 }))`);

try {
  const { targetId } = await send("Target.createTarget", { url: `http://127.0.0.1:${server.address().port}/` });
  ({ sessionId } = await send("Target.attachToTarget", { targetId, flatten: true }));

  // Each step is a button that goes down or up, and then what's held.
  for (const steps of [
    [["right", "Stop"], ["right", ""]],
    [["left", "Kick"], ["right", "Stop"], ["left", "Stop"], ["right", ""]],
    [["left", "Kick"], ["right", "Stop"], ["right", ""], ["left", ""]],
    [["right", "Stop"], ["left", "Kick"], ["right", "Kick"], ["left", ""]],
    [["right", "Stop"], ["left", "Kick"], ["left", ""], ["right", ""]],
  ]) {
    await kickOff();
    for (const [button, held] of steps) {
      await toggle(button);
      await expectHeld(held);
    }
  }

  await kickOff();
  assert.equal(await wouldMenuOpen(), false);

  // Windows asks for the menu only as the button is let go, so this holds it back until then.
  await evaluate(`addEventListener("contextmenu", event => {
    if (event.isTrusted) { event.preventDefault(); event.stopPropagation() }
  }, true)`);
  await toggle("right");
  await expectHeld("Stop");
  await click('[aria-label="Take a break"]');
  await toggle("right");
  assert.equal(await wouldMenuOpen(), false);

  // Outside play, the menu is the person's own.
  assert.equal(await wouldMenuOpen(), true);
} finally {
  chromium.kill();
  await once(chromium, "exit");
  server.close();
  await rm(profile, { recursive: true, force: true, maxRetries: 10 });
}
