// Saving pictures while the GPU's process crashes. A page test can't, since each of its steps waits
// for the GPU to finish.
import fs from "node:fs";
import path from "node:path";
import { inChromium, until } from "./chromium.mjs";

// The GPU is drawn in software, and comes back however often it crashes.
const flags = [
  "--enable-unsafe-webgpu", "--enable-features=Vulkan", "--use-vulkan=swiftshader",
  "--use-webgpu-adapter=swiftshader", "--use-angle=swiftshader", "--ignore-gpu-blocklist",
  "--disable-gpu-process-crash-limit", "--disable-domain-blocking-for-3d-apis",
];

export const withTwoFarms = steps => inChromium(flags, async (tab, browser, downloads) => {
  const file = path.join(downloads, "Wethermere.png");

  function takeFile() {
    if (!fs.statSync(file, { throwIfNoEntry: false })?.size) return undefined;
    const png = fs.readFileSync(file);
    fs.rmSync(file);
    return png;
  }

  async function savePicture() {
    await tab.click("Save a picture");
    return until("a picture", 120, takeFile);
  }

  // Returns the picture that was under way, or "sorry" if the page says that it couldn't make it.
  async function crashGpu(afterward = () => {}) {
    await browser.send("Browser.crashGpuProcess");
    await afterward();
    const isSorry = async () =>
      (await tab.texts(".toast")).some(text => text.includes("couldn't make the picture"));
    const [outcome] = await Promise.all([
      until("a picture or a message", 10, async () => takeFile() ?? (await isSorry() && "sorry")),
      until("the GPU to go", 10, async () =>
        (await tab.texts("button:disabled")).includes("Save a picture")),
    ]);
    if (outcome === "sorry") await tab.click("Dismiss");
    return outcome;
  }

  // A small window is quicker to draw.
  await tab.resize(500, 300);
  await tab.openWith([[80, 24], [30, 70]]);
  await until("two roads", 300, async () => (await tab.kept()).roads.length === 2);
  await steps({ tab, browser, savePicture, crashGpu });
});
