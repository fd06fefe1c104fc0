#!/usr/bin/env node
// Plunges the dragon into the river, and listens to what the built site sends to the speakers,
// which a page test can't do.
import assert from "node:assert/strict";
import { click, inPage, inTab, open, send, until } from "./support/chromium.mjs";

// This runs in the page. It silences the chimes and the endless noises, such as the wind, and keeps
// the peak of what's left.
function listen() {
  window.peak = 0;
  OscillatorNode.prototype.start = OscillatorNode.prototype.stop = () => {};
  const { start } = AudioBufferSourceNode.prototype, { connect } = AudioNode.prototype;
  AudioBufferSourceNode.prototype.start = function (...times) {
    if (!this.loop) start.apply(this, times);
  };

  let ear;
  AudioNode.prototype.connect = function (target) {
    if (target instanceof AudioDestinationNode) {
      connect.call(this, ear ??= new AnalyserNode(this.context, { fftSize: 32768 }));
    }

    return connect.call(this, target);
  };

  const samples = new Float32Array(32768);
  setInterval(() => {
    ear?.getFloatTimeDomainData(samples);
    window.peak = Math.max(window.peak, ...samples);
  }, 100);
}

// Lets this much play go by, however slow the machine is. A frame counts for 100 ms at most.
function play(milliseconds) {
  return inPage(async left => {
    for (let last = await new Promise(requestAnimationFrame); left > 0;) {
      const now = await new Promise(requestAnimationFrame);
      left -= Math.min(now - last, 100);
      last = now;
    }
  }, milliseconds);
}

async function toggleSound(isOn) {
  for (const type of ["keyDown", "keyUp"]) {
    await send("Input.dispatchKeyEvent", { type, key: "s", code: "KeyS" });
  }

  await until(isOn => document.querySelector("[aria-label=Sound]").ariaPressed === `${isOn}`, isOn);
}

async function peakOfPlunge() {
  await click(800, 200);
  await play(3500);
  await inPage(() => window.peak = 0);
  await click(800, 780);
  await play(1500);
  return inPage(() => window.peak);
}

await inTab(async () => {
  await open(1280, 800);
  await inPage(listen);
  await click(800, 550);
  assert.equal(await peakOfPlunge(), 0, "there's a splash before the sound is on");

  await toggleSound(true);
  const peak = await peakOfPlunge();
  assert(0.05 < peak && peak < 0.6, `a soft splash doesn't have a peak of ${peak}`);

  await toggleSound(false);
  assert.equal(await peakOfPlunge(), 0, "there's a splash after the sound is off");
});
