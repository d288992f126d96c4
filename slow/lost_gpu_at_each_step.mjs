#!/usr/bin/env node
// Whenever the GPU is lost, any file that's saved is the whole picture, and the next press saves one.
import assert from "node:assert/strict";
import { until } from "../test/support/chromium.mjs";
import { withTwoFarms } from "../test/support/pictures.mjs";

// These are the browser's calls that ask for the pixels, take them, letter them and encode them.
const steps = [
  ["GPUCommandEncoder", "copyTextureToBuffer"],
  ["OffscreenCanvasRenderingContext2D", "putImageData"],
  ["OffscreenCanvasRenderingContext2D", "strokeText"],
  ["OffscreenCanvas", "convertToBlob"],
];

// An ordinary frame may copy a texture too, and a pause there would keep the click from being made.
function pauseAfterClickAt(type, method) {
  const { prototype } = window[type];
  const original = prototype[method];

  function pauseOnce(...values) {
    prototype[method] = original;
    debugger;
    return original.apply(this, values);
  }

  document.addEventListener("click", () => prototype[method] = pauseOnce, { once: true, capture: true });
}

await withTwoFarms(async ({ tab, browser, savePicture, crashGpu }) => {
  const whole = await savePicture();
  await tab.send("Debugger.enable");
  for (const [type, method] of steps) {
    console.log(`losing the GPU at ${method}`);
    await tab.run(pauseAfterClickAt, type, method);
    await tab.click("Save a picture");
    await until(method, 120, () =>
      browser.events.splice(0).some(event => event.method === "Debugger.paused"));

    const outcome = await crashGpu(() => tab.send("Debugger.resume"));
    assert.ok(outcome === "sorry" || outcome.equals(whole), "a broken picture was saved");
    assert.ok((await savePicture()).equals(whole), "the next picture is different");
  }
});
