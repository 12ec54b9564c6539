#!/usr/bin/env node
// A page test has a frame after each step, so it can't press and let go between two.
import assert from "node:assert/strict";
import { click, findBall, holdFrames, passTime, send, textOf, withPage } from "./chromium.mjs";

const mouse = (type, point, buttons) =>
  send("Input.dispatchMouseEvent", { type, ...point, button: type === "mouseMoved" ? "none" : "left", buttons, clickCount: 1 });

// Clicks this many pixels from the ball at the kickoff, and expects the ball to go that way.
async function expectKickToward(right, down) {
  await click('[aria-label="Start over"]');
  await click(".panel .primary");
  await passTime(1500);
  const from = await findBall();
  const target = { x: from.x + right, y: from.y + down };
  await mouse("mousePressed", target, 1);
  await mouse("mouseReleased", target, 0);

  // After a key the mouse is ignored, so it doesn't lead the child to a second touch.
  for (const type of ["keyDown", "keyUp"]) await send("Input.dispatchKeyEvent", { type, key: "w", code: "KeyW" });
  await passTime(600);
  const to = await findBall();
  const turn = Math.atan2(to.y - from.y, to.x - from.x) - Math.atan2(down, right);
  const degrees = Math.acos(Math.cos(turn)) * 180 / Math.PI;
  assert(degrees <= 3, `a kick toward (${right}, ${down}) was ${degrees.toFixed(0)}° off`);
  assert.equal(await textOf(".touches"), "1 touch");
}

await withPage(async () => {
  await holdFrames();
  await expectKickToward(0, -100);
  await expectKickToward(-20, -40);
  await expectKickToward(-45, 0);
});
