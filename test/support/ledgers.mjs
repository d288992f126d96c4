// Checks that the ledger shows whole. A page test's scroll bars take up no room, and these do.
import assert from "node:assert/strict";

// Scrolls each cell into view, and lists those whose text is cut off, by the cell or by the ledger.
// With `mustFit`, it also lists whatever can be scrolled sideways.
function findFaults(mustFit) {
  const ledger = document.querySelector(".ledger");
  const cut = [...ledger.querySelectorAll("th, td")].filter(cell => {
    cell.scrollIntoView({ block: "nearest", inline: "nearest" });
    const range = new Range();
    range.selectNodeContents(cell);
    const text = range.getBoundingClientRect();
    return [cell, ledger].some(box => {
      const { left } = box.getBoundingClientRect();
      return text.left < left - 1 || text.right > left + box.clientWidth + 1;
    }) || cell.scrollWidth > cell.clientWidth;
  });

  const scrolling = [".ledger", "aside", "html"].filter(css => {
    const box = document.querySelector(css);
    return mustFit && box.scrollWidth > box.clientWidth;
  });
  return [...cut.map(cell => cell.textContent), ...scrolling];
}

export async function expectWhole(tab, width, height, prepare = () => {}) {
  await tab.resize(width, height);
  await tab.run(prepare);
  const faults = await tab.run(findFaults, width >= 1250);
  assert.ok(faults.length === 0, `at ${width} by ${height}: ${faults.join(" | ")}`);
}

export const setTouch = (tab, enabled) =>
  tab.send("Emulation.setTouchEmulationEnabled", { enabled });
