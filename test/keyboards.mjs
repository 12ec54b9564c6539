#!/usr/bin/env node
// A page test's keyboard is QWERTY. Here a key is its place, and the letter that it types.
import assert from "node:assert/strict";
import { click, findBall, holdFrames, passTime, send, textOf, withPage } from "./chromium.mjs";

const down = (code, key, autoRepeat = false) => send("Input.dispatchKeyEvent", { type: "keyDown", code, key, autoRepeat });
const up = (code, key) => send("Input.dispatchKeyEvent", { type: "keyUp", code, key });

async function hold(code, key, milliseconds) {
  await down(code, key);
  await passTime(milliseconds);
  await up(code, key);
}

async function waitToKickOff() {
  await click('[aria-label="Start over"]');
  await passTime(100);
}

await withPage(async () => {
  await holdFrames();

  // Colemak.
  await waitToKickOff();
  await hold("KeyD", "s", 1000);
  assert.equal(await textOf(".touches"), "3 touches");
  const before = await findBall();
  await hold("KeyS", "r", 1000);
  assert(parseInt(await textOf(".touches")) > 3, "the attempt didn't go on");
  assert((await findBall()).y > before.y + 80, "the ball didn't go down the screen");
  await hold("KeyR", "p", 100);
  assert.equal(await textOf("h2"), "Pudding Lane");

  // Dvorak, and Russian.
  for (const [code, key] of [["KeyB", "x"], ["KeyX", "q"], ["KeyX", "ч"]]) {
    await waitToKickOff();
    await down("ArrowRight", "ArrowRight");
    await passTime(1000);
    await hold(code, key, 2000);
    assert.equal(await textOf(".touches"), "4 touches");
    await passTime(300);
    assert(parseInt(await textOf(".touches")) > 4, "the dribble didn't go on");
    await up("ArrowRight", "ArrowRight");
    await hold("KeyO", "r", 100);
    assert.equal(await textOf("h2"), "Pudding Lane");
  }
});
