#!/usr/bin/env node
// The ledger shows its figures whole. A page test's scroll bars take up no room, and these do.
import assert from "node:assert/strict";
import { inChromium, until } from "./support/chromium.mjs";

// Scrolls each cell into view, and lists those whose text is cut off, by the cell or by the ledger.
// With `mustFit`, it also lists whatever can be scrolled sideways.
function findFaults(mustFit) {
  const ledger = document.querySelector(".ledger");
  const cut = [...ledger.querySelectorAll("th, td")].filter(cell => {
    cell.scrollIntoView({ block: "nearest", inline: "nearest" });
    const range = new Range();
    range.selectNodeContents(cell);
    const text = range.getBoundingClientRect();
    return [cell, ledger].some(box => {
      const { left } = box.getBoundingClientRect();
      return text.left < left - 1 || text.right > left + box.clientWidth + 1;
    }) || cell.scrollWidth > cell.clientWidth;
  });

  const scrolling = [".ledger", "aside", "html"].filter(css => {
    const box = document.querySelector(css);
    return mustFit && box.scrollWidth > box.clientWidth;
  });
  return [...cut.map(cell => cell.textContent), ...scrolling];
}

// No map that's quick to make is so short of money, so this writes over the ledger's cells.
function writeLongestRows() {
  for (const cell of document.querySelectorAll(".ledger td")) {
    for (const node of cell.childNodes) if (node instanceof Text) node.data = "";
    cell.lastChild.data = cell.cellIndex === 0 ? "Heatherthwaite" : "999,999 short";
  }
}

await inChromium([], async tab => {
  const setTouch = enabled => tab.send("Emulation.setTouchEmulationEnabled", { enabled });

  async function compare(farms) {
    await tab.resize(1390, 800);
    await tab.openWith(farms);
    await tab.click("Compare with another order");
    await until("every answer", 400, async () => {
      const cells = await tab.texts(".ledger td");
      return cells.length === farms.length * 3 && !cells.includes("waiting");
    });
  }

  async function expectWhole(width, height, prepare = () => {}) {
    await tab.resize(width, height);
    await tab.run(prepare);
    const faults = await tab.run(findFaults, width >= 1250);
    assert.ok(faults.length === 0, `at ${width} by ${height}: ${faults.join(" | ")}`);
  }

  // There are enough farms for a scroll bar, and the lowest windows give the panel one too.
  for (const hasTouch of [true, false]) {
    await setTouch(hasTouch);
    await tab.openWith(Array.from({ length: 20 }, (_, k) => [37 + k * 3, 5]));
    for (const maps of [1, 2]) {
      if (maps === 2) await tab.click("Compare with another order");
      await until("the columns", 60, async () => (await tab.texts(".ledger th")).length > maps);
      for (const width of [320, 740, 1024, 1249, 1250, 1390, 1920]) {
        for (const height of [400, 600, 800, 1400]) {
          await expectWhole(width, height, writeLongestRows);
        }
      }
    }
  }

  await compare([[80, 24], [100, 32], [30, 70], [60, 30], [85, 15], [50, 62], [90, 60]]);
  assert.deepEqual(
    await tab.texts(".ledger td:last-child"),
    ["765", "2,599", "2,763", "614", "3,839", "6,970", "1,370"],
  );
  for (const size of [[1390, 800], [1366, 768], [1536, 864]]) await expectWhole(...size);
  assert.ok(await tab.run(() => {
    const ledger = document.querySelector(".ledger");
    return ledger.clientWidth < ledger.offsetWidth;
  }), "the scroll bar takes up no room");

  await setTouch(true);
  await compare([[80, 24], [30, 70], [64, 80], [100, 32], [37, 5], [90, 85]]);
  const cells = await tab.texts(".ledger td");
  assert.deepEqual(cells.slice(6, 9), ["3. Coldscar", "25,269", "13,158 short"]);
  assert.deepEqual(cells.slice(12, 15), ["5. Birkbeck", "14,237 short", "29,093"]);
  for (const size of [[1390, 800], [1024, 700]]) await expectWhole(...size);
});
