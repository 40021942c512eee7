#!/usr/bin/env node
// Restarts the browser's GPU process, as a driver's reset does, which wipes every canvas.
import assert from "node:assert/strict";
import { sleep, withBrowser } from "./support/chromium.mjs";

const onGpu = ["--use-angle=swiftshader", "--enable-unsafe-swiftshader", "--ignore-gpu-blocklist"];

// Returns two seconds after the browser has restored the land's canvas.
async function reset(browser, tab) {
  await tab.run(() => {
    window.isRestored = false;
    document.querySelector("#land").oncontextrestored = () => (window.isRestored = true);
  });
  await browser.send("Browser.crashGpuProcess");
  await tab.until(() => window.isRestored);
  await sleep(2000);
}

// A digest of a canvas's pixels. They're read from a copy, since the browser takes a canvas off the
// GPU if it's read often.
function pictureOn(tab, selector) {
  return tab.run((selector) => {
    const canvas = document.querySelector(selector);
    const pen = new OffscreenCanvas(canvas.width, canvas.height).getContext("2d");
    pen.drawImage(canvas, 0, 0);
    const bytes = pen.getImageData(0, 0, canvas.width, canvas.height).data;
    return bytes.reduce((digest, byte) => (digest * 31 + byte) | 0, 0);
  }, selector);
}

await withBrowser(onGpu, async (browser) => {
  const tab = await browser.open({ width: 800, height: 500 });
  await tab.choosePond("Echo oval");
  const oval = await pictureOn(tab, "#land");
  await tab.choosePond("Stone garden");
  const garden = await pictureOn(tab, "#land");
  assert.notEqual(garden, oval);

  await reset(browser, tab);
  assert.equal(await pictureOn(tab, "#land"), garden, "the grass and the stones are back");
  await tab.choosePond("Echo oval");
  assert.equal(await pictureOn(tab, "#land"), oval, "another pond has its lawn");
});
