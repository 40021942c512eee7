#!/usr/bin/env node
// Builds in two windows on a large pond, in real time. It takes some minutes, so the gate leaves it
// out. Run it from the project's top, after `stet build`.
import assert from "node:assert/strict";
import { sleep, withBrowser } from "../test/support/chromium.mjs";

const pixelOf = ([column, row]) => ({ x: 40.35 + 3.5693 * column, y: 96.37 + 2.8555 * row });
const tenStones = Array.from({ length: 10 }, (_, i) => [50 + 24 * i, 185]);
const otherStone = [280, 60];

function largePond(strokes) {
  const marks = Array.from({ length: strokes }, (_, i) => ({
    stroke: [
      ["shallows", "reeds", "dig"][i % 3],
      Array.from({ length: 100 }, (_, j) => ({ x: 50 + 2 * j + i / 7, y: 40 + (i * 37.1) % 110 })),
    ],
  }));
  return { layout: { grid: { columns: 337, rows: 225 }, marks } };
}

// Each test begins with the first window in front, and Stone in hand in both.
function inTwoTabs(strokes, newWindow, steps) {
  return withBrowser([], async (browser) => {
    const second = await browser.open({ design: largePond(strokes) });
    await second.click("Stone");
    const first = await browser.open({ newWindow });
    await first.click("Stone");
    await steps(first, second);
  });
}

async function tapStones(tab, cells) {
  await tab.send("Page.bringToFront");
  for (const cell of cells) await Promise.all([tab.clickAt(pixelOf(cell)), sleep(500)]);
}

async function stonesOnShow(tab) {
  await tab.send("Page.bringToFront");
  await sleep(1000);
  return tab.run((pixels) => {
    const pen = document.querySelector("#land").getContext("2d");
    return pixels.filter(({ x, y }) => pen.getImageData(x - 20, y, 40, 1).data
      .every((value, i) => i % 4 < 3 || value === 255)).length;
  }, [...tenStones, otherStone].map(pixelOf));
}

// How many stones each saved pond has, from the fewest.
function savedStones(tab) {
  return tab.run(() => {
    const { layout, shelf } = JSON.parse(localStorage.getItem("pond")).design;
    const counts = [layout, ...shelf].map(({ marks }) => marks.filter((mark) => mark.stone).length);
    return counts.sort((a, b) => a - b);
  });
}

for (const [strokes, newWindow] of [[100, true], [200, true], [200, false]]) {
  for (let attempt = 1; attempt <= 5; attempt++) {
    console.log(`${strokes} strokes in two ${newWindow ? "windows" : "tabs"}, try ${attempt}`);
    await inTwoTabs(strokes, newWindow, async (first, second) => {
      await tapStones(first, tenStones);
      await sleep(500);
      await tapStones(second, [otherStone]);
      await sleep(3000);
      assert.deepEqual(await savedStones(second), [11]);
      assert.deepEqual([await stonesOnShow(second), await stonesOnShow(first)], [11, 11]);
      await first.load();
      assert.equal(await stonesOnShow(first), 11);
    });
  }
}

console.log("a new pond in the first tab");
await inTwoTabs(200, false, async (first, second) => {
  await tapStones(first, tenStones);
  await first.choosePond("Open water");
  await tapStones(first, tenStones.slice(2, 5));
  await sleep(1500);
  await tapStones(second, [otherStone]);
  await second.load();
  assert.equal((await savedStones(second)).reduce((sum, count) => sum + count), 14);
});

// The tap waits for the busy page, which takes it before it hears of the saves.
console.log("a window that's busy until the other has closed, and is then reloaded at once");
for (const strokes of [1, 1000]) {
  await inTwoTabs(strokes, true, async (first, second) => {
    const busy = second.run(() => { for (const end = Date.now() + 20_000; Date.now() < end;); });
    await tapStones(first, tenStones);
    await first.send("Page.close");
    await second.clickAt(pixelOf(otherStone));
    await busy;
    await second.load();
    assert.equal(await stonesOnShow(second), 11);
  });
}
