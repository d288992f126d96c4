// Drives the built site in Chromium, in real time, for what a page test's tab can't do.
import { spawn } from "node:child_process";
import { once } from "node:events";
import fs from "node:fs";
import http from "node:http";
import os from "node:os";
import path from "node:path";
import { setTimeout as sleep } from "node:timers/promises";

const types = { ".html": "text/html", ".js": "text/javascript", ".css": "text/css" };

// Returns the first answer that's truthy.
export async function until(what, seconds, ask) {
  for (const deadline = Date.now() + seconds * 1000; Date.now() < deadline; await sleep(50)) {
    const answer = await ask();
    if (answer) return answer;
  }

  throw new Error(`waited ${seconds} s for ${what}`);
}

function serve(request, response) {
  const file = path.join(process.env.SITE, request.url === "/" ? "index.html" : request.url);
  if (!fs.existsSync(file)) return response.writeHead(404).end();
  response.writeHead(200, { "content-type": types[path.extname(file)] ?? "text/plain" });
  response.end(fs.readFileSync(file));
}

// DevTools' messages are JSON, with a zero byte after each.
function connect(chromium) {
  const [callers, events] = [[], []];
  let unread = "";
  chromium.stdio[4].setEncoding("utf8").on("data", text => {
    const messages = (unread + text).split("\0");
    unread = messages.pop();
    for (const message of messages.map(json => JSON.parse(json))) {
      if (message.id) callers[message.id - 1](message);
      else events.push(message);
    }
  });

  async function send(method, params, sessionId) {
    const { result, error } = await new Promise(answer => {
      const id = callers.push(answer);
      chromium.stdio[3].write(JSON.stringify({ id, method, params, sessionId }) + "\0");
    });
    if (error) throw new Error(`${method}: ${error.message}`);
    return result;
  }

  return { send, events };
}

async function openTab(browser, url) {
  const { targetId } = await browser.send("Target.createTarget", { url: "about:blank" });
  const { sessionId } = await browser.send("Target.attachToTarget", { targetId, flatten: true });
  const send = (method, params) => browser.send(method, params, sessionId);

  // Calls a function in the page.
  async function run(code, ...values) {
    const expression = `(${code})(...${JSON.stringify(values)})`;
    const { result, exceptionDetails } =
      await send("Runtime.evaluate", { expression, returnByValue: true, awaitPromise: true });
    if (exceptionDetails) throw new Error(exceptionDetails.exception.description);
    return result.value;
  }

  const texts = css =>
    run(css => [...document.querySelectorAll(css)].map(element => element.textContent), css);

  const click = label => until(`"${label}" to be enabled`, 60, () => run(label => {
    const buttons = [...document.querySelectorAll("button:enabled")];
    const button = buttons.find(button => (button.ariaLabel ?? button.textContent) === label);
    button?.click();
    return button !== undefined;
  }, label));

  const resize = (width, height) => send("Emulation.setDeviceMetricsOverride",
    { width, height, deviceScaleFactor: 1, mobile: false });

  async function visit(address, isReady) {
    await send("Page.navigate", { url: address });
    await until(address, 60, () => run(isReady));
  }

  const showsALedger = () => document.querySelector(".ledger") !== null;
  const kept = () => run(() => JSON.parse(localStorage.map));
  await visit(url, showsALedger);
  const opening = { ...await kept(), settlers_may_come: false, answered: 0, roads: [] };

  // Opens the first country with these farms, which are still to be surveyed.
  async function openWith(farms) {
    await visit(`${url}licenses.txt`, () => location.pathname !== "/");
    const map = { ...opening, farms: farms.map(([x, y]) => ({ x, y })) };
    await run(map => localStorage.setItem("map", JSON.stringify(map)), map);
    await visit(url, showsALedger);
  }

  return { send, run, texts, click, resize, kept, openWith };
}

// Calls `steps` with a tab, the browser, and the folder that its downloads go to.
export async function inChromium(flags, steps) {
  const folder = fs.mkdtempSync(path.join(os.tmpdir(), "switchbacks-"));
  const server = http.createServer(serve).listen(0, "127.0.0.1");
  await once(server, "listening");

  // Root can't have Chromium's sandbox.
  const chromium = spawn(process.env.CHROME_PATH ?? "chromium", [
    "--headless", "--remote-debugging-pipe", "--disable-background-networking",
    `--user-data-dir=${folder}`, ...(process.getuid() === 0 ? ["--no-sandbox"] : []), ...flags,
  ], { stdio: ["ignore", "ignore", "ignore", "pipe", "pipe"] });
  const hasExited = once(chromium, "exit");

  try {
    const [browser, downloadPath] = [connect(chromium), path.join(folder, "downloads")];
    await browser.send("Browser.setDownloadBehavior", { behavior: "allow", downloadPath });
    const tab = await openTab(browser, `http://127.0.0.1:${server.address().port}/`);
    await steps(tab, browser, downloadPath);
  } finally {
    chromium.kill();
    await hasExited;
    server.close().closeAllConnections();
    await fs.promises.rm(folder, { recursive: true, force: true, maxRetries: 10 });
  }
}
