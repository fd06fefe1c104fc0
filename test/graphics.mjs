#!/usr/bin/env node
// Has Chromium lose and restore the page's canvases, as when a graphics driver restarts, and checks
// that the picture comes back by itself.
import assert from "node:assert/strict";
import { click, inPage, inTab, open, send, until } from "./support/chromium.mjs";
import { inPictures, screenshot } from "./support/pictures.mjs";

// These put the canvases on an emulated GPU.
const flags = [
  "--enable-gpu", "--use-angle=swiftshader", "--enable-unsafe-swiftshader", "--ignore-gpu-blocklist",
  "--enable-gpu-rasterization",
];

// This is for a screen with a pixel ratio of 1.
async function colorsAt(spots) {
  return inPictures([await screenshot()], ([colorAt], spots) => spots.map(colorAt), spots);
}

// Waits for this many frames, and for this long at least.
function wait(frames, milliseconds = 2000) {
  return inPage(async (frames, milliseconds) => {
    const end = performance.now() + milliseconds;
    for (let frame = 0; frame < frames || performance.now() < end; frame++) await new Promise(requestAnimationFrame);
  }, frames, milliseconds);
}

async function crashGpu() {
  await inPage(() => {
    window.lost = new Set(document.querySelectorAll("canvas"));
    for (const canvas of lost) canvas.addEventListener("contextrestored", () => lost.delete(canvas));
  });
  await send("Browser.crashGpuProcess");
  await until(() => lost.size === 0);
}

const counts = () => [...document.querySelectorAll(".tally")].map(tally => parseInt(tally.textContent));

// The emulated GPU paints about a frame a second, so little is painted until the dragon has done it.
async function waterTerrace() {
  await inPage(() => {
    const pen = document.querySelector("#sky").getContext("2d");
    pen.fill = pen.stroke = pen.fillRect = pen.drawImage = () => {};
  });
  await until(() => [...document.querySelectorAll(".tally")].some(tally => parseInt(tally.textContent) > 0));
  await inPage(() => {
    const pen = document.querySelector("#sky").getContext("2d");
    for (const name of Object.keys(pen)) delete pen[name];
  });
}

async function checkInPlay() {
  await open(1280, 800);
  await waterTerrace();
  const before = await inPage(counts);
  await crashGpu();
  await click(1000, 400);
  await wait(6);
  const [pearl, ...sky] = await colorsAt([[1000, 400], [3, 300], [1276, 300]]);
  assert(sky.some(([red, green, blue]) => red < 130 && green > 110 && blue > 130), `the sky is ${sky}`);
  assert(pearl[0] > 250 && pearl[1] > 240 && pearl[2] > 230, `under the pointer is ${pearl}, and not the pearl`);
  assert((await inPage(counts)).every((count, i) => count >= before[i]), "a terrace's count fell");
}

// This runs before the page does. It notes each canvas's pen, whether or not that's on the page, and
// can stop the clock while the frames go on.
function watch() {
  window.pens = [];
  const { getContext } = HTMLCanvasElement.prototype, request = requestAnimationFrame;
  HTMLCanvasElement.prototype.getContext = function (...options) {
    pens.push(getContext.apply(this, options));
    return pens.at(-1);
  };

  let clock;
  window.requestAnimationFrame = then => request(now => then(clock = window.isStill ? clock : now));
}

// A browser may restore its canvases at different times. So this wipes one at a time, as it would.
async function checkEachCanvas(width, height, ratio, isPaused) {
  await open(width, height, ratio);

  // The head goes under water, so that every canvas has something to show.
  await click(width / 5, height - 5);
  await wait(30);
  await inPage(isPaused => {
    window.isStill = true;
    if (isPaused) document.querySelector("[aria-label=Pause]").click();
  }, isPaused);
  await wait(5);

  const before = await screenshot({ optimizeForSpeed: true });
  for (const canvas of [1, 2, 3]) {
    await inPage(canvas => {
      pens.at(-canvas).reset();
      pens.at(-canvas).canvas.dispatchEvent(new Event("contextrestored"));
    }, canvas);
    await wait(5, 0);
    const where = `${width} by ${height}${isPaused ? ", in a pause" : ""}`;
    assert(await screenshot({ optimizeForSpeed: true }) === before, `in ${where}, canvas ${canvas} didn't come back as it was`);
  }
}

await inTab(async () => {
  await send("Page.enable");
  await send("Page.addScriptToEvaluateOnNewDocument", { source: `(${watch})()` });
  await checkEachCanvas(1280, 800, 1, true);
  await checkEachCanvas(390, 844, 3, false);
});

await inTab(checkInPlay, flags);
