// Takes screenshots and reads their pixels, for the scripts in test/. Reading a canvas itself would
// miss the words, and take the canvas off the GPU.
import { inPage, send } from "./chromium.mjs";

export async function screenshot(options) {
  return (await send("Page.captureScreenshot", options)).data;
}

// WCAG's contrast between two colors is the ratio of these.
export function lightness(color) {
  return color.reduce((sum, part, i) => {
    return sum + [0.2126, 0.7152, 0.0722][i] * ((part / 255 + 0.055) / 1.055) ** 2.4;
  }, 0.05);
}

export function spotsIn(left, top, width, height) {
  return Array.from({ length: width * height }, (_, i) => [left + i % width, top + Math.floor(i / width)]);
}

async function decode(png) {
  const image = await createImageBitmap(new Blob([Uint8Array.from(atob(png), c => c.charCodeAt())]));
  const pen = new OffscreenCanvas(image.width, image.height).getContext("2d", { willReadFrequently: true });
  pen.drawImage(image, 0, 0);
  const { data } = pen.getImageData(0, 0, image.width, image.height);
  return ([x, y]) => [0, 1, 2].map(part => data[4 * (y * image.width + x) + part]);
}

// Runs `code` in the page, where it can call `lightness` and `spotsIn`. Its first argument has a
// function for each screenshot, which gives the red, green and blue at a spot.
export function inPictures(screenshots, code, ...args) {
  return inPage(`async (screenshots, ...args) => {
    ${lightness} ${spotsIn} ${decode}
    return (${code})(await Promise.all(screenshots.map(decode)), ...args);
  }`, screenshots, ...args);
}
