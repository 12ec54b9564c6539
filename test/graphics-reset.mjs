#!/usr/bin/env node
// A page test can't restart Chromium's GPU process, which wipes each canvas as a driver's reset does.
import assert from "node:assert/strict";
import {
  canvasPixels, click, evaluate, holdFrames, passTime, sendToBrowser, textOf, until, withPage,
} from "./chromium.mjs";

const rememberPicture = () => evaluate(`void (window.remembered = ${canvasPixels}.data)`);

// Frames are drawn meanwhile, with no time between them. An edge may be smoothed another way after a
// reset, but one missing crate would be over a thousand differences.
const untilPictureIsBack = () => until(`(
  heldFrames.splice(0).forEach(callback => callback(frameTime)),
  ${canvasPixels}.data.filter((level, at) => Math.abs(level - remembered[at]) > 24).length < 200
)`);

async function resetGraphics() {
  await evaluate(`window.wasLost = false;
    document.querySelector("canvas").addEventListener("contextlost", () => wasLost = true)`);
  await sendToBrowser("Browser.crashGpuProcess");
  await until("wasLost");
}

await withPage(async () => {
  await holdFrames();
  await click(".panel .primary");
  await passTime(1000);
  await click('[aria-label="Take a break"]');
  await passTime(1000);
  await rememberPicture();
  await resetGraphics();
  await untilPictureIsBack();
  await click(".panel .primary");
  assert.equal(await textOf(".sign"), "Handcart in 2.4 s");
});
