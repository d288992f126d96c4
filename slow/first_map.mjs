#!/usr/bin/env node
// The example in README.md runs as shown.
import assert from "node:assert/strict";
import { setTimeout as sleep } from "node:timers/promises";
import { inChromium, until } from "../test/support/chromium.mjs";

await inChromium([], async tab => {
  const news = async () => (await tab.texts(".news"))[0];
  const money = async () => (await tab.texts(".budget h2"))[0];
  const hears = words => until(`"${words}"`, 400, async () => (await news()).startsWith(words));
  await tab.resize(1390, 800);

  await hears("Thornfold gets");
  assert.equal(await news(), "Thornfold gets 3.9 km of road with 6 hairpins and 1 bridge, for 9,355 crowns.");

  await hears("The road to Ashscar");

  // Another settler would have come by now.
  await sleep(5000);
  const cells = await tab.texts(".ledger td");
  assert.deepEqual(cells.slice(2, 6), ["2. Ashthwaite", "6,780", "3. Coldscar", "1,597"]);
  assert.deepEqual(cells.slice(-2), ["25. Ashscar", "480 short"]);
  assert.equal(await money(), "1,021 crowns left of 50,000");

  await tab.click("Compare with another order");
  await hears("Only");
  assert.equal(await news(), "Only the other order serves Ashscar.");

  await tab.click("Back to one map");
  await tab.click("Grant 5,000");
  await hears("Ashscar gets");
  assert.equal((await tab.texts(".ledger td")).at(-1), "1,501");
  assert.equal(await money(), "4,520 crowns left of 55,000");
  assert.equal((await tab.kept()).settlers_may_come, false);
});
