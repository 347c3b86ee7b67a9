#!/usr/bin/env node
// The table, the bundle and the samples come back after Chromium's graphics process has restarted.
import assert from "node:assert/strict";
import { setTimeout as sleep } from "node:timers/promises";
import { openPage, skip, until } from "./support/chromium.mjs";

// Only an accelerated canvas is lost, so this has a GPU that's drawn in software.
const flags = ["--use-angle=swiftshader", "--ignore-gpu-blocklist", "--enable-gpu-rasterization"];

const page = await openPage(() => {
  window.heard = { contextlost: 0, contextrestored: 0 };
  for (const name in heard) addEventListener(name, () => heard[name]++, { capture: true });
}, flags);

const { gpu } = await page.toBrowser("SystemInfo.getInfo");
if (gpu.featureStatus["2d_canvas"] !== "enabled") skip("This Chromium has no accelerated canvases.");

await page.press("Moons");
await until("Moons is tied", async () => (await page.tally()) === "3 moves, 9 layers thick");
const before = await page.settledPictures("canvas", 9);

await page.toBrowser("Browser.crashGpuProcess");
await until("the canvases are restored", () =>
  page.run(() => heard.contextlost > 0 && heard.contextrestored === heard.contextlost),
);

await sleep(1500);
assert.deepEqual(await page.pictures("canvas"), before, "every picture looks as it did");
assert.equal(await page.tally(), "3 moves, 9 layers thick");
process.exit(0);
