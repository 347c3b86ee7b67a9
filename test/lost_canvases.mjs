#!/usr/bin/env node
// Whichever canvas the browser wipes and restores, on the page or off it, every picture comes back.
// This finds the canvases as they're made, so it also tries any that's added.
import assert from "node:assert/strict";
import { openPage, until } from "./support/chromium.mjs";

const page = await openPage(() => {
  window.pens = [];
  for (const { prototype } of [HTMLCanvasElement, OffscreenCanvas]) {
    const { getContext } = prototype;
    prototype.getContext = function (...options) {
      const pen = getContext.apply(this, options);
      if (!pens.includes(pen)) pens.push(pen);
      return pen;
    };
  }
});

// All of them are lost together. They're restored one at a time, in the order that they were made
// and then in the opposite one, and one that's still lost keeps nothing that's drawn on it.
async function expectPicturesBack(where, selector, count) {
  const before = await page.settledPictures(selector, count);
  for (const isReversed of [false, true]) {
    await page.run(async (isReversed) => {
      const lost = isReversed ? pens.toReversed() : [...pens];
      for (const pen of lost) pen.canvas.dispatchEvent(new Event("contextlost", { cancelable: true }));
      while (lost.length > 0) {
        for (const pen of lost) pen.reset();
        lost.shift().canvas.dispatchEvent(new Event("contextrestored"));
        for (let frame = 0; frame < 2; frame++) await new Promise(requestAnimationFrame);
      }
    }, isReversed);

    assert.deepEqual(await page.pictures(selector), before, `every picture is back ${where}`);
  }
}

await page.press("Moons");
await until("Moons is tied", async () => (await page.tally()) === "3 moves, 9 layers thick");
await expectPicturesBack("on the table", "canvas", 9);

for (const label of ["New cloth", "Dip it in the vat", "Peek inside", "Lift it out", "Skip the wait"]) {
  await page.press(label);
}

// The drips never let the stage come to rest.
await expectPicturesBack("in the peek", ".peek canvas", 1);
await page.press("Shelf (1)");
await expectPicturesBack("on the shelf", ".shelf canvas", 1);
process.exit(0);
