#!/usr/bin/env node
// Opens the page with forced colors, as in a high contrast theme, and checks in screenshots that
// its words have distinct letters and that a button shows when it's on. A page test can't force them.
import { inPage, inTab, open, send, until } from "./support/chromium.mjs";
import { inPictures, lightness, screenshot, spotsIn } from "./support/pictures.mjs";

// These are WCAG's least contrasts for ordinary text, and for the state of a control.
const leastContrast = 4.5;
const leastButtonContrast = 3;

// On a coarser screen, few pixels are wholly inside a small letter.
const ratio = 2;

// Where each piece of text under `root` is, but for what's scrolled away or only for a screen reader.
function findWords(root) {
  const walker = document.createTreeWalker(document.querySelector(root), NodeFilter.SHOW_TEXT);
  const found = [], { bottom } = walker.root.getBoundingClientRect();
  while (walker.nextNode()) {
    const node = walker.currentNode, range = new Range();
    range.selectNode(node);
    const box = range.getBoundingClientRect().toJSON();
    const isShown = box.width > 0 && box.bottom <= bottom && !node.parentElement.closest(".sr-only");
    if (isShown && node.data.trim()) found.push({ text: node.data, box });
  }

  return found;
}

// With a color, the letters are drawn in just that, to show where they are.
async function screenshotWithLetters(color) {
  await inPage(async color => {
    for (const { style } of document.querySelectorAll("body *")) {
      style.forcedColorAdjust = color && "none";
      style.webkitTextStrokeWidth = color && "0";
      style.webkitTextFillColor = color;
      style.transition = "none";
    }

    await Promise.allSettled(document.getAnimations().map(animation => animation.finished));
    for (const _ of [1, 2]) await new Promise(requestAnimationFrame);
  }, color);
  return screenshot();
}

// This runs in the page.
function measure([marked, blank, seen], words, ratio) {
  const light = spot => lightness(seen(spot));
  const contrast = (one, other) => Math.max(one / other, other / one);
  const isNear = (color, other, by) => color.every((part, i) => Math.abs(part - other[i]) < by);

  // The inside of the letters is compared with the gaps in and around them, all but the worst tenth.
  const letters = words.map(({ text, box }) => {
    const spots = spotsIn(...[box.x, box.y, box.width, box.height].map(size => Math.round(size * ratio)));
    const inked = spots.filter(spot => isNear(marked(spot), [255, 0, 255], 50));
    const gaps = inked.flatMap(([x, y]) => spotsIn(x - 3, y - 3, 7, 7))
      .filter(spot => isNear(marked(spot), blank(spot), 4));
    const ink = inked.map(light).sort((a, b) => a - b)[inked.length >> 1];
    const contrasts = gaps.map(spot => contrast(ink, light(spot))).sort((a, b) => a - b);
    return [text, contrasts[Math.floor(contrasts.length / 10)] ?? 0];
  });

  // A button's face is read between its rim and its icon.
  const faces = isOn => [...document.querySelectorAll(`[aria-pressed=${isOn}]`)].map(button => {
    const { x, y, height } = button.getBoundingClientRect();
    return light([x + 6, y + height / 2].map(size => Math.round(size * ratio)));
  });
  return { letters, buttons: faces(true).flatMap(on => faces(false).map(off => contrast(on, off))) };
}

function report(where, fault) {
  console.log(`In ${where}, ${fault}.`);
  process.exitCode = 1;
}

async function checkWords(where, root) {
  const pictures = [];
  for (const color of ["magenta", "transparent", ""]) pictures.push(await screenshotWithLetters(color));
  const words = await inPage(findWords, root);
  const { letters, buttons } = await inPictures(pictures, measure, words, ratio);
  if (letters.length === 0) report(where, `${root} has no words`);
  for (const [text, contrast] of letters) {
    if (!(contrast >= leastContrast)) report(where, `"${text}" has a contrast of ${contrast.toFixed(1)}`);
  }

  return buttons;
}

async function check(theme, width, height) {
  const where = `${theme ? `a ${theme} theme` : "the usual colors"} at ${width} by ${height}`;
  const features = [
    { name: "forced-colors", value: theme ? "active" : "none" },
    { name: "prefers-color-scheme", value: theme ?? "light" },
  ];
  await send("Emulation.setEmulatedMedia", { features });
  await open(width, height, ratio);

  // The dragon's button stays on through a pause, so two are on and one is off.
  await inPage(() => document.querySelector("[aria-label=Pause]").click());
  await until(() => document.querySelector("#hint").textContent.startsWith("Paused"));
  const buttons = await checkWords(where, "main");
  if (!(buttons.length === 2 && buttons.every(contrast => contrast >= leastButtonContrast))) {
    report(where, `the buttons that are on differ from one that's off by ${buttons.map(one => one.toFixed(1))}`);
  }

  const { x, y } = await inPage(() => document.querySelector("[aria-label=Sound]").getBoundingClientRect().toJSON());
  await send("Input.dispatchMouseEvent", { type: "mouseMoved", x: x + 15, y: y + 15 });
  await until(() => document.querySelector("[role=tooltip]")?.checkVisibility());
  await checkWords(where, "[role=tooltip]");

  await send("Input.dispatchMouseEvent", { type: "mouseMoved", x: 1, y: height / 2 });
  await inPage(() => document.querySelector("[aria-label='How to play']").click());
  await until(() => document.querySelector("dialog")?.open);
  await checkWords(where, "dialog");
}

await inTab(async () => {
  for (const theme of ["light", "dark"]) await check(theme, 1280, 800);
  for (const theme of ["light", null]) await check(theme, 640, 360);
});
