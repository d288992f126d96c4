#!/usr/bin/env node
// A picture that loses its GPU is saved or apologized for, and the next one is saved.
import assert from "node:assert/strict";
import { withTwoFarms } from "./support/pictures.mjs";

// The picture's size, and for each road, whether it's paved in the middle of most of its pieces. A
// peg is 20 pixels, and the map's corner is 5 pegs from the left and 14 from the top.
async function describe(base64, roads) {
  const png = Uint8Array.from(atob(base64), letter => letter.charCodeAt(0));
  const picture = await createImageBitmap(new Blob([png]));
  const pen = new OffscreenCanvas(picture.width, picture.height)
    .getContext("2d", { willReadFrequently: true });
  pen.drawImage(picture, 0, 0);

  function isPaved({ from, to }) {
    const [x, y] = [(from.peg.x + to.peg.x) * 10 + 100, (from.peg.y + to.peg.y) * 10 + 280];
    const [red, green] = pen.getImageData(x, y, 1, 1).data;
    return red === 255 && green >= 211;
  }

  const shown = roads.map(({ route }) => route.pieces.filter(isPaved).length > route.pieces.length * 0.8);
  return [picture.width, picture.height, ...shown];
}

await withTwoFarms(async ({ tab, savePicture, crashGpu }) => {
  await tab.click("Save a picture");
  await tab.run(() => new Promise(requestAnimationFrame));
  for (const png of [await crashGpu(), await savePicture()]) {
    if (png === "sorry") continue;
    const seen = await tab.run(describe, png.toString("base64"), (await tab.kept()).roads);
    assert.deepEqual(seen, [2740, 2500, true, true]);
  }

  assert.deepEqual(await tab.texts(".budget h2"), ["45,726 crowns left of 50,000"]);
});
