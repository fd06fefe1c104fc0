#!/usr/bin/env node
// Has Chromium lose and restore the page's canvases, as when a graphics driver restarts, and checks
// that the picture comes back by itself.
import assert from "node:assert/strict";
import { inPage, inTab, open, send, until } from "./support/chromium.mjs";

// These put the canvases on an emulated GPU.
const flags = [
  "--enable-gpu", "--use-angle=swiftshader", "--enable-unsafe-swiftshader", "--ignore-gpu-blocklist",
  "--enable-gpu-rasterization",
];

// Reading a canvas itself would take it off the GPU, so this reads a screenshot.
async function colorsAt(spots) {
  const { data } = await send("Page.captureScreenshot");
  return inPage(async (png, spots) => {
    const image = await createImageBitmap(new Blob([Uint8Array.from(atob(png), c => c.charCodeAt())]));
    const pen = new OffscreenCanvas(image.width, image.height).getContext("2d", { willReadFrequently: true });
    pen.drawImage(image, 0, 0);
    return spots.map(([x, y]) => [...pen.getImageData(x * devicePixelRatio, y * devicePixelRatio, 1, 1).data]);
  }, data, spots);
}

// Waits for this many frames, and for two seconds at least.
function wait(frames) {
  return inPage(async frames => {
    const end = performance.now() + 2000;
    for (let frame = 0; frame < frames || performance.now() < end; frame++) await new Promise(requestAnimationFrame);
  }, frames);
}

async function crashGpu() {
  await inPage(() => {
    window.lost = new Set(document.querySelectorAll("canvas"));
    for (const canvas of lost) canvas.addEventListener("contextrestored", () => lost.delete(canvas));
  });
  await send("Browser.crashGpuProcess");
  await until(() => lost.size === 0);
}

const counts = () => [...document.querySelectorAll(".tally")].map(tally => parseInt(tally.textContent));

// The emulated GPU paints about a frame a second, so little is painted until the dragon has done it.
async function waterTerrace() {
  await inPage(() => {
    const pen = document.querySelector("#sky").getContext("2d");
    pen.fill = pen.stroke = pen.fillRect = pen.drawImage = () => {};
  });
  await until(() => [...document.querySelectorAll(".tally")].some(tally => parseInt(tally.textContent) > 0));
  await inPage(() => {
    const pen = document.querySelector("#sky").getContext("2d");
    for (const name of Object.keys(pen)) delete pen[name];
  });
}

async function checkInPlay() {
  await open(1280, 800);
  await waterTerrace();
  const before = await inPage(counts);
  await crashGpu();
  for (const type of ["mousePressed", "mouseReleased"]) {
    await send("Input.dispatchMouseEvent", { type, x: 1000, y: 400, button: "left", clickCount: 1 });
  }

  await wait(6);
  const [pearl, ...sky] = await colorsAt([[1000, 400], [3, 300], [1276, 300]]);
  assert(sky.some(([red, green, blue]) => red < 130 && green > 110 && blue > 130), `the sky is ${sky}`);
  assert(pearl[0] > 250 && pearl[1] > 240 && pearl[2] > 230, `under the pointer is ${pearl}, and not the pearl`);
  assert((await inPage(counts)).every((count, i) => count >= before[i]), "a terrace's count fell");
}

await inTab(checkInPlay, flags);
