#!/usr/bin/env node
// Restarts the browser's GPU process, as a driver's reset does, which wipes every canvas.
import assert from "node:assert/strict";
import { sleep, withBrowser } from "./support/chromium.mjs";

const onGpu = ["--use-angle=swiftshader", "--enable-unsafe-swiftshader", "--ignore-gpu-blocklist"];

// Returns two seconds after the browser has restored the water's canvas.
async function reset(browser, tab) {
  await tab.run(() => {
    window.isRestored = false;
    document.querySelector("#water").oncontextrestored = () => (window.isRestored = true);
  });
  await browser.send("Browser.crashGpuProcess");
  await tab.until(() => window.isRestored);
  await sleep(2000);
}

// The bytes of each matching canvas's pixels. They're read from a copy, since the browser takes a
// canvas off the GPU if it's read often.
async function picturesOn(tab, selector) {
  const texts = await tab.run((match) => [...document.querySelectorAll(match)].map((canvas) => {
    const pen = new OffscreenCanvas(canvas.width, canvas.height).getContext("2d");
    pen.drawImage(canvas, 0, 0);
    const { buffer } = pen.getImageData(0, 0, canvas.width, canvas.height).data;
    return new Uint8Array(buffer).toBase64();
  }), selector);
  return texts.map((text) => Buffer.from(text, "base64"));
}

// A GPU that draws the same shapes twice can round a few pixels of their edges differently.
function areAlike(pictures, others) {
  return pictures.every((bytes, n) => bytes.filter((it, i) => it !== others[n][i]).length < 100);
}

const textAndSave = (tab) => tab.run(() => [document.body.innerText, { ...localStorage }]);

await withBrowser(onGpu, async (browser) => {
  const tab = await browser.open({ width: 800, height: 500 });
  await tab.choosePond("Echo oval");
  const oval = await picturesOn(tab, "#land");
  await tab.choosePond("Stone garden");
  const garden = await picturesOn(tab, "#land");
  assert.ok(!areAlike(garden, oval));

  await reset(browser, tab);
  assert.ok(areAlike(await picturesOn(tab, "#land"), garden), "the grass and the stones are back");
  await tab.choosePond("Echo oval");
  assert.ok(areAlike(await picturesOn(tab, "#land"), oval), "another pond has its lawn");

  // With the land's canvas off the GPU, a reset spares it, and takes only its tile of grass.
  const readLawn = () => tab.run(() => {
    const pen = document.querySelector("#land").getContext("2d");
    for (let read = 0; read < 200; read++) pen.getImageData(0, 0, 1, 1);
    return [...pen.getImageData(20, 250, 1, 1).data];
  });
  await readLawn();
  await reset(browser, tab);
  await tab.choosePond("Stone garden");
  const [red, green] = await readLawn();
  assert.ok(green > red, "the lawn is green");
});

// The balloon lodges among the stones and the reeds soak up the bobber, so this is soon at rest.
const stone = (x, y) => ({ stone: { center: { x, y }, radius: 14 } });
const layout = {
  grid: { columns: 300, rows: 180 },
  marks: [
    ...[[140, 84], [159, 84], [149.5, 100]].map(([x, y]) => stone(x, y)),
    { stroke: ["reeds", [{ x: 70, y: 90 }]] },
    { bobber: { x: 70, y: 90 } },
  ],
};

// Nothing is being drawn for any other reason, so each canvas has to come back by itself.
await withBrowser(onGpu, async (browser) => {
  const design = { layout, shelf: [layout] };
  const tab = await browser.open({ width: 800, height: 500, design });
  await tab.send("Input.dispatchKeyEvent", { type: "keyDown", key: "s" });
  await tab.click("Ponds");
  await sleep(2000);
  await tab.until(() => document.body.innerText.includes("Still as a mirror"));
  let earlier, balloon;
  do {
    await sleep(1000);
    [earlier, balloon] = [balloon, await tab.run(() => document.querySelector("#air").toDataURL())];
  } while (earlier !== balloon);

  const [pictures, before] = [await picturesOn(tab, "canvas"), await textAndSave(tab)];
  assert.equal(pictures.filter((bytes) => bytes.some((byte) => byte > 0)).length, 4);
  await reset(browser, tab);
  assert.ok(areAlike(await picturesOn(tab, "canvas"), pictures), "every canvas is back");
  assert.deepEqual(await textAndSave(tab), before);
});
