#!/usr/bin/env node
// The ledger's longest rows show whole in any window, by mouse or touch, with one map or two.
import { inChromium, until } from "./support/chromium.mjs";
import { expectWhole, setTouch } from "./support/ledgers.mjs";

// No map that's quick to make is so short of money, so this writes over the ledger's cells.
function writeLongestRows() {
  for (const cell of document.querySelectorAll(".ledger td")) {
    for (const node of cell.childNodes) if (node instanceof Text) node.data = "";
    cell.lastChild.data = cell.cellIndex === 0 ? "Heatherthwaite" : "999,999 short";
  }
}

await inChromium([], async tab => {
  // There are enough farms for a scroll bar, and the lowest windows give the panel one too.
  for (const hasTouch of [true, false]) {
    await setTouch(tab, hasTouch);
    await tab.openWith(Array.from({ length: 20 }, (_, k) => [37 + k * 3, 5]));
    for (const maps of [1, 2]) {
      if (maps === 2) await tab.click("Compare with another order");
      await until("the columns", 60, async () => (await tab.texts(".ledger th")).length > maps);
      for (const width of [320, 740, 1024, 1249, 1250, 1390, 1920]) {
        for (const height of [400, 600, 800, 1400]) {
          await expectWhole(tab, width, height, writeLongestRows);
        }
      }
    }
  }
});
