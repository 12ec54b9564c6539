#!/usr/bin/env node
// A page test can read colors only from a canvas, and the sign isn't on it.
import assert from "node:assert/strict";
import { click, evaluate, holdFrames, passTime, textOf, withPage } from "./chromium.mjs";

const paper = "rgb(255, 248, 232)", gold = "rgb(255, 203, 71)", frost = "rgb(143, 220, 255)";

await withPage(async () => {
  await holdFrames();
  await click(".panel .primary");
  let now = 0;
  for (const [milliseconds, words, color] of [
    [1800, "Handcart in 1.6 s", paper],
    [1900, "Handcart in 1.5 s", gold],
    [3400, "Hold on! 3.1 s", frost],
    [6500, "Handcart in 7.0 s", paper],
  ]) {
    await passTime(milliseconds - now);
    now = milliseconds;
    assert.equal(await textOf(".sign"), words);
    assert.equal(await evaluate(`getComputedStyle(document.querySelector(".sign")).backgroundColor`), color);
  }
});
