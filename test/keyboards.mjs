#!/usr/bin/env node
// A page test's keyboard is QWERTY, with one Shift. Here a key is its place, and what it types.
import assert from "node:assert/strict";
import { click, findBall, holdFrames, passTime, send, textOf, withPage } from "./chromium.mjs";

const down = (code, key, autoRepeat = false) => send("Input.dispatchKeyEvent", { type: "keyDown", code, key, autoRepeat });
const up = (code, key) => send("Input.dispatchKeyEvent", { type: "keyUp", code, key });

async function hold(code, key, milliseconds) {
  await down(code, key);
  await passTime(milliseconds);
  await up(code, key);
}

async function waitToKickOff() {
  await click('[aria-label="Start over"]');
  await passTime(100);
}

await withPage(async () => {
  await holdFrames();

  // Colemak.
  await waitToKickOff();
  await hold("KeyD", "s", 1000);
  assert.equal(await textOf(".touches"), "3 touches");
  const before = await findBall();
  await hold("KeyS", "r", 1000);
  assert(parseInt(await textOf(".touches")) > 3, "the attempt didn't go on");
  assert((await findBall()).y > before.y + 80, "the ball didn't go down the screen");
  await hold("KeyR", "p", 100);
  assert.equal(await textOf("h2"), "Pudding Lane");

  // Dvorak, and Russian.
  for (const [code, key] of [["KeyB", "x"], ["KeyX", "q"], ["KeyX", "ч"]]) {
    await waitToKickOff();
    await down("ArrowRight", "ArrowRight");
    await passTime(1000);
    await hold(code, key, 2000);
    assert.equal(await textOf(".touches"), "4 touches");
    await passTime(300);
    assert(parseInt(await textOf(".touches")) > 4, "the dribble didn't go on");
    await up("ArrowRight", "ArrowRight");
    await hold("KeyO", "r", 100);
    assert.equal(await textOf("h2"), "Pudding Lane");
  }
});

// The QWERTY key whose job a key should do, as README.md gives the rule. Q has no job.
function qwertyLetter(code, key) {
  if (/^Key[WASDXR]$/.test(code)) return code[3].toLowerCase();
  return /^[xr]$/i.test(key) ? key.toLowerCase() : "q";
}

// Presses the key before the kickoff, and holds it in the middle of a dribble. It types something
// else as it's let go, as when Shift or the layout has changed meanwhile.
async function effectOf(code, key) {
  await waitToKickOff();
  await hold(code, key, 0);
  const heading = await textOf("h2");
  await hold("ArrowRight", "ArrowRight", 500);
  await down(code, key);
  await passTime(600);
  await up(code, "Unidentified");
  await hold("ArrowRight", "ArrowRight", 800);
  return { words: [heading, await textOf(".sign"), await textOf(".touches")].join(), ball: await findBall() };
}

const areAlike = (a, b) => a.words === b.words && Math.hypot(a.ball.x - b.ball.x, a.ball.y - b.ball.y) < 2;

await withPage(async () => {
  await holdFrames();
  const onQwerty = new Map();
  for (const letter of "wasdxrq") onQwerty.set(letter, await effectOf(`Key${letter.toUpperCase()}`, letter));

  for (const code of ["KeyW", "KeyA", "KeyS", "KeyD", "KeyX", "KeyR", "KeyB", "Semicolon", "Digit1"]) {
    for (const key of [..."wasdxXrRqч", "Dead"]) {
      const effect = await effectOf(code, key);
      const jobsLikeIt = [...onQwerty.keys()].filter(letter => areAlike(effect, onQwerty.get(letter)));
      assert.deepEqual(jobsLikeIt, [qwertyLetter(code, key)], `${code}, which types ${key}, acts as ${jobsLikeIt}`);
    }
  }

  // With two keys for Stop, it's held until both are let go.
  await waitToKickOff();
  await click(".panel .primary");
  await down("KeyX", "q");
  await hold("KeyB", "x", 100);
  assert.equal(await textOf("[aria-pressed=true]"), "Stop");
  await up("KeyX", "q");
  assert.equal(await textOf("[aria-pressed=true]"), undefined);
});

// With both Shift keys down, the sprint lasts until both are let go.
await withPage(async () => {
  await holdFrames();
  for (const lifted of ["ShiftLeft", "ShiftRight"]) {
    await waitToKickOff();
    await down("ShiftLeft", "Shift");
    await down("ShiftRight", "Shift");
    await down("ArrowRight", "ArrowRight");
    await passTime(500);
    await up(lifted, "Shift");
    await passTime(10_000);
    assert.equal(await textOf("h2"), "Goal, in 6 touches!");
  }
});
