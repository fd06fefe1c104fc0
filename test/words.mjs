#!/usr/bin/env node
// Puts the pearl and the head behind each of the page's words, in three windows, and checks that
// the words can be read and the pearl seen. A page test can read only a canvas's own pixels, so
// this takes screenshots of the built site.
import { click, inPage, inTab, open, until } from "./support/chromium.mjs";
import { inPictures, lightness, screenshot, spotsIn } from "./support/pictures.mjs";

const windows = [[1280, 800], [390, 800], [844, 390]];
const words = "h1, #hint, #harvests, .tally, footer dd, footer dt";

// This is WCAG's least contrast for ordinary text.
const leastContrast = 4.5;

// This is half of the pearl's pixels on a phone, when nothing covers it.
const leastPearlPixels = 50;

// Presses the sky, gives the head time to follow the pearl there, and pauses.
async function leadTo([x, y]) {
  await click(x, y);
  await until((x, y) => {
    const [red, green, blue] = document.querySelector("#sky").getContext("2d").getImageData(x, y, 1, 1).data;
    return red === 255 && green > 240 && blue > 230;
  }, x, y);
  await new Promise(resolve => setTimeout(resolve, 400));
  await inPage(() => document.querySelector("[aria-label=Pause]").click());
  await until(() => document.querySelector("#hint").textContent.startsWith("Paused"));
}

async function screenshotWithLetters(color) {
  await inPage(async (words, color) => {
    for (const word of document.querySelectorAll(words)) word.style.webkitTextFillColor = color;
    for (const _ of [1, 2]) await new Promise(requestAnimationFrame);
  }, words, color);
  return screenshot();
}

// This runs in the page. One picture has the letters in magenta, to show where they are, and the
// other shows what's behind them.
function measure([marked, behind], words, [pearlX, pearlY]) {
  const isLetter = spot => marked(spot).some((part, i) => Math.abs(part - behind(spot)[i]) > 80);

  // A word's contrast is its worst with the pixels under and next to its letters. That leaves out
  // one in 50, since an outline has a pinhole at the dot of an i.
  const contrasts = [...document.querySelectorAll(words)].map(word => {
    const { x, y, width, height } = word.getBoundingClientRect();
    const ink = lightness(getComputedStyle(word).color.match(/\d+/g).slice(0, 3));
    const letters = spotsIn(...[x, y, width, height].map(Math.round)).filter(isLetter);
    const around = letters.flatMap(([x, y]) => spotsIn(x - 1, y - 1, 3, 3));
    const lights = around.map(spot => lightness(behind(spot))).sort((a, b) => b - a);
    const lightest = lights[Math.floor(lights.length / 50)];
    return [word.textContent, letters.length === 0 ? 0 : ink / lightest];
  });

  // The pearl is white, and its flames and its ring are gold.
  const isPearl = ([red, green, blue]) => red > 245 && (blue > 235 || (green < 210 && blue < 110));
  const shining = spotsIn(pearlX - 32, pearlY - 32, 65, 65).filter(spot => isPearl(behind(spot)));
  return { contrasts, pearlPixels: shining.length };
}

async function check(width, height) {
  await open(width, height);
  const spots = await inPage(words => [...document.querySelectorAll(words)].map(word => {
    const box = word.getBoundingClientRect();
    return [box.x + Math.min(box.width / 2, 100), box.y + box.height / 2].map(Math.round);
  }), words);

  for (const spot of spots) {
    await leadTo(spot);
    const pictures = [await screenshotWithLetters("magenta"), await screenshotWithLetters("transparent")];
    const { contrasts, pearlPixels } = await inPictures(pictures, measure, words, spot);
    const faults = contrasts.filter(([, contrast]) => !(contrast >= leastContrast))
      .map(([text, contrast]) => `"${text}" has a contrast of ${contrast.toFixed(1)}`);
    if (pearlPixels < leastPearlPixels) faults.push(`only ${pearlPixels} pixels of the pearl show`);
    for (const fault of faults) {
      console.log(`In ${width} by ${height}, with the pearl at (${spot.join(", ")}), ${fault}.`);
      process.exitCode = 1;
    }
  }
}

await inTab(async () => {
  for (const [width, height] of windows) await check(width, height);
});
