#!/usr/bin/env node
// Restarts the browser's GPU process, as a driver's reset does, which wipes every canvas.
import assert from "node:assert/strict";
import { isDeepStrictEqual } from "node:util";
import { sleep, withBrowser } from "./support/chromium.mjs";

const onGpu = ["--use-angle=swiftshader", "--enable-unsafe-swiftshader", "--ignore-gpu-blocklist"];

// Returns two seconds after the browser has restored the land's canvas.
async function reset(browser, tab) {
  await tab.run(() => {
    window.isRestored = false;
    document.querySelector("#land").oncontextrestored = () => (window.isRestored = true);
  });
  await browser.send("Browser.crashGpuProcess");
  await tab.until(() => window.isRestored);
  await sleep(2000);
}

// A digest of each matching canvas's pixels. They're read from a copy, since the browser takes a
// canvas off the GPU if it's read often.
function picturesOn(tab, selector) {
  return tab.run((selector) => [...document.querySelectorAll(selector)].map((canvas) => {
    const pen = new OffscreenCanvas(canvas.width, canvas.height).getContext("2d");
    pen.drawImage(canvas, 0, 0);
    const bytes = pen.getImageData(0, 0, canvas.width, canvas.height).data;
    return bytes.reduce((digest, byte) => (digest * 31 + byte) | 0, 0);
  }), selector);
}

// All that the page shows and has saved.
async function stateOf(tab) {
  const [text, saved] = await tab.run(() => [document.body.innerText, { ...localStorage }]);
  return { pictures: await picturesOn(tab, "canvas"), text, saved };
}

await withBrowser(onGpu, async (browser) => {
  const tab = await browser.open({ width: 800, height: 500 });
  await tab.choosePond("Echo oval");
  const oval = await picturesOn(tab, "#land");
  await tab.choosePond("Stone garden");
  const garden = await picturesOn(tab, "#land");
  assert.notDeepEqual(garden, oval);

  await reset(browser, tab);
  assert.deepEqual(await picturesOn(tab, "#land"), garden, "the grass and the stones are back");
  await tab.choosePond("Echo oval");
  assert.deepEqual(await picturesOn(tab, "#land"), oval, "another pond has its lawn");
});

// The balloon lodges among the stones and the reeds soak up the bobber, so this is soon at rest.
const stone = (x, y) => ({ stone: { center: { x, y }, radius: 14 } });
const layout = {
  grid: { columns: 300, rows: 180 },
  marks: [
    ...[[140, 84], [159, 84], [149.5, 100]].map(([x, y]) => stone(x, y)),
    { stroke: ["reeds", [{ x: 70, y: 90 }]] },
    { bobber: { x: 70, y: 90 } },
  ],
};

// Nothing is being drawn for any other reason, so each canvas has to come back by itself.
await withBrowser(onGpu, async (browser) => {
  const design = { layout, shelf: [layout] };
  const tab = await browser.open({ width: 800, height: 500, design });
  await tab.send("Input.dispatchKeyEvent", { type: "keyDown", key: "s" });
  await tab.click("Ponds");
  let [earlier, state] = [null, await stateOf(tab)];
  while (!state.text.includes("Still as a mirror") || !isDeepStrictEqual(earlier, state)) {
    await sleep(1000);
    [earlier, state] = [state, await stateOf(tab)];
  }

  assert.equal(state.pictures.filter((digest) => digest !== 0).length, 4);
  await reset(browser, tab);
  assert.deepEqual(await stateOf(tab), state);
});
