#!/usr/bin/env node
// A page test has a frame after each step, so it can't press and let go between two.
import assert from "node:assert/strict";
import { click, findBall, holdFrames, passTime, send, textOf, withPage } from "./chromium.mjs";

const mouse = (type, point, buttons) =>
  send("Input.dispatchMouseEvent", { type, ...point, button: type === "mouseMoved" ? "none" : "left", buttons, clickCount: 1 });

// Lets go this many pixels from the ball at the kickoff, and expects the ball to go that way. A
// flick is pressed somewhere else, and moves there after the last frame.
async function expectKickToward(right, down, { held = 0, isFlick = false } = {}) {
  await click('[aria-label="Start over"]');
  await click(".panel .primary");
  await passTime(1500);
  const from = await findBall();
  const target = { x: from.x + right, y: from.y + down };
  await mouse("mousePressed", isFlick ? { x: 600, y: 200 } : target, 1);
  await passTime(held);
  if (isFlick) await mouse("mouseMoved", target, 1);
  await mouse("mouseReleased", target, 0);

  // After a key the mouse is ignored, so it doesn't lead the child to a second touch.
  for (const type of ["keyDown", "keyUp"]) await send("Input.dispatchKeyEvent", { type, key: "w", code: "KeyW" });
  await passTime(600);
  const to = await findBall();
  const turn = Math.atan2(to.y - from.y, to.x - from.x) - Math.atan2(down, right);
  const degrees = Math.acos(Math.cos(turn)) * 180 / Math.PI;
  assert(degrees <= 3, `a kick toward (${Math.round(right)}, ${Math.round(down)}) was ${degrees.toFixed(0)}° off`);
  assert.equal(await textOf(".touches"), "1 touch");
}

await withPage(async () => {
  await holdFrames();
  await expectKickToward(0, -100);
  await expectKickToward(-20, -40);
  await expectKickToward(-45, 0);

  // Each step round the ball is the golden angle, so no two ways are alike.
  let angle = 0;
  for (const held of [0, 100, 200]) {
    for (const isFlick of [false, true]) {
      for (const distance of [15, 45, 90, 140]) {
        angle += 2.4;
        await expectKickToward(distance * Math.cos(angle), distance * Math.sin(angle), { held, isFlick });
      }
    }
  }
});
