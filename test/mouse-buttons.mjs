#!/usr/bin/env node
// A page test can't hold the right button or two at once, or see whether the browser's menu would
// open. So this does those in Chromium, on the built site.
import assert from "node:assert/strict";
import { click, evaluate, holdFrames, passTime, send, until, withPage } from "./chromium.mjs";

const bits = { left: 1, right: 2 };
let buttons = 0;

// Presses the button if it's up, and lets go if it's down.
async function toggle(button, y = 200) {
  buttons ^= bits[button];
  const type = buttons & bits[button] ? "mousePressed" : "mouseReleased";
  await send("Input.dispatchMouseEvent", { type, button, buttons, x: 300, y, clickCount: 1 });
}

async function expectHeld(wanted) {
  const held = `[...document.querySelectorAll("[aria-pressed=true]")].map(button => button.textContent)`;
  await until(`document.querySelector(".kick") && ${held}.join() === "${wanted}"`);
}

async function kickOff() {
  await click('[aria-label="Start over"]');
  await click(".panel .primary");
  await expectHeld("");
}

const wouldMenuOpen = () => evaluate(`document.querySelector("canvas").dispatchEvent(
  new PointerEvent("contextmenu", { bubbles: true, cancelable: true, button: 2 }))`);

await withPage(async () => {
  // Each step is a button that goes down or up, and then what's held.
  for (const steps of [
    [["right", "Stop"], ["right", ""]],
    [["left", "Kick"], ["right", "Stop"], ["left", "Stop"], ["right", ""]],
    [["left", "Kick"], ["right", "Stop"], ["right", ""], ["left", ""]],
    [["right", "Stop"], ["left", "Kick"], ["right", "Kick"], ["left", ""]],
    [["right", "Stop"], ["left", "Kick"], ["left", ""], ["right", ""]],
  ]) {
    await kickOff();
    for (const [button, held] of steps) {
      await toggle(button);
      await expectHeld(held);
    }
  }

  await kickOff();
  assert.equal(await wouldMenuOpen(), false);

  // Windows asks for the menu only as the button is let go, so this holds it back until then.
  await evaluate(`addEventListener("contextmenu", event => {
    if (event.isTrusted) { event.preventDefault(); event.stopPropagation() }
  }, true)`);
  await toggle("right");
  await expectHeld("Stop");
  await click('[aria-label="Take a break"]');
  await toggle("right");
  assert.equal(await wouldMenuOpen(), false);

  // Outside play, the menu is the person's own.
  assert.equal(await wouldMenuOpen(), true);

  // A press that came just too late for the ball opens none, on the street or on the panel.
  await holdFrames();
  for (const y of [200, await evaluate("innerHeight - 20")]) {
    await click('[aria-label^="Curbstone Way"]');
    await click(".panel .primary");
    while (await evaluate(`document.querySelector(".panel") === null`)) await passTime(100);
    await toggle("right", y);
    await passTime(1000);
    await toggle("right", y);
    assert.equal(await wouldMenuOpen(), false);
    assert.equal(await wouldMenuOpen(), true);
  }
});
