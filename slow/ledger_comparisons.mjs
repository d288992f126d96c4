#!/usr/bin/env node
// Two real comparisons show their figures whole, beside a scroll bar and on a touch screen.
import assert from "node:assert/strict";
import { inChromium, until } from "../test/support/chromium.mjs";
import { expectWhole, setTouch } from "../test/support/ledgers.mjs";

await inChromium([], async tab => {
  async function compare(farms) {
    await tab.resize(1390, 800);
    await tab.openWith(farms);
    await tab.click("Compare with another order");
    await until("every answer", 400, async () => {
      const cells = await tab.texts(".ledger td");
      return cells.length === farms.length * 3 && !cells.includes("waiting");
    });
  }

  await compare([[80, 24], [100, 32], [30, 70], [60, 30], [85, 15], [50, 62], [90, 60]]);
  assert.deepEqual(
    await tab.texts(".ledger td:last-child"),
    ["765", "2,599", "2,763", "614", "3,839", "6,970", "1,370"],
  );
  for (const size of [[1390, 800], [1366, 768], [1536, 864]]) await expectWhole(tab, ...size);
  assert.ok(await tab.run(() => {
    const ledger = document.querySelector(".ledger");
    return ledger.clientWidth < ledger.offsetWidth;
  }), "the scroll bar takes up no room");

  await setTouch(tab, true);
  await compare([[80, 24], [30, 70], [64, 80], [100, 32], [37, 5], [90, 85]]);
  const cells = await tab.texts(".ledger td");
  assert.deepEqual(cells.slice(6, 9), ["3. Coldscar", "25,269", "13,158 short"]);
  assert.deepEqual(cells.slice(12, 15), ["5. Birkbeck", "14,237 short", "29,093"]);
  for (const size of [[1390, 800], [1024, 700]]) await expectWhole(tab, ...size);
});
