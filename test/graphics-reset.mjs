#!/usr/bin/env node
// A page test can't restart Chromium's GPU process, which wipes each canvas as a driver's reset does.
import assert from "node:assert/strict";
import {
  canvasPixels, click, evaluate, holdFrames, passTime, sendToBrowser, textOf, until, withPage,
} from "./chromium.mjs";

const rememberPicture = () => evaluate(`void (window.remembered = ${canvasPixels}.data)`);

// Frames are drawn meanwhile, with no time between them. An edge may be smoothed another way after a
// reset, but one missing crate would be over a thousand differences.
const untilPictureIsBack = () => until(`(
  heldFrames.splice(0).forEach(callback => callback(frameTime)),
  ${canvasPixels}.data.filter((level, at) => Math.abs(level - remembered[at]) > 24).length < 200
)`);

async function resetGraphics() {
  await evaluate(`window.wasLost = false;
    document.querySelector("canvas").addEventListener("contextlost", () => wasLost = true)`);
  await sendToBrowser("Browser.crashGpuProcess");
  await until("wasLost");
}

await withPage(async () => {
  await holdFrames();
  await click(".panel .primary");
  await passTime(1000);
  await click('[aria-label="Take a break"]');
  await passTime(1000);
  await rememberPicture();
  await resetGraphics();
  await untilPictureIsBack();
  await click(".panel .primary");
  assert.equal(await textOf(".sign"), "Handcart in 2.4 s");
});

async function watchDemo(milliseconds) {
  await click(".panel button:last-child");
  await passTime(milliseconds);
}

async function choose(street) {
  await click(`[aria-label^="${street}"]`);
  await passTime(4000);
}

// Each of these ends on the same picture and words, whether or not `reset` does anything.
const stories = {
  "before the kickoff": async reset => { await reset() },
  "during play": async reset => { await watchDemo(2000); await reset() },
  "during a cart's pause": async reset => { await watchDemo(4000); await reset() },
  "on a diagram": async reset => { await watchDemo(15_000); await reset() },
  "while a diagram hides the street": async reset => { await watchDemo(15_000); await reset(); await choose("Pudding Lane") },
  "just before another street is chosen": async reset => { await reset(); await choose("High Street") },
};

// Chromium gives up after a few crashes, so each story has a new one.
for (const [name, story] of Object.entries(stories)) {
  console.log(name);
  await withPage(async () => {
    await holdFrames();
    await choose("Pudding Lane");
    await story(() => {});
    await rememberPicture();
    const words = await textOf("main");
    for (let resets = 0; resets < 2; resets++) {
      await choose("Pudding Lane");
      await story(resetGraphics);
      await untilPictureIsBack();
      assert.equal(await textOf("main"), words);
    }
  });
}
