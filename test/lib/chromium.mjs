// Drives the built page in Chromium, for what a page test can't do to a browser.
import { spawn } from "node:child_process";
import fs from "node:fs";
import http from "node:http";
import os from "node:os";
import path from "node:path";
import { setTimeout as sleep } from "node:timers/promises";

const types = { ".html": "text/html", ".js": "text/javascript", ".css": "text/css" };
const scratch = fs.mkdtempSync(path.join(os.tmpdir(), "lost-boots-"));
const running = new Set();

process.on("SIGTERM", () => process.exit(1));
process.on("exit", () => {
  for (const child of running) process.kill(-child.pid, "SIGKILL");
  fs.rmSync(scratch, { recursive: true, force: true, maxRetries: 10 });
});

// "/blank" shares the site's storage, but doesn't run the page.
const server = http.createServer((request, response) => {
  const { pathname } = new URL(request.url, origin);
  if (pathname === "/blank") return response.setHeader("content-type", "text/html").end("<p>");
  const file = path.join(process.env.SITE, pathname === "/" ? "index.html" : pathname);
  if (!fs.existsSync(file)) return response.writeHead(404).end();
  response.setHeader("content-type", types[path.extname(file)] ?? "text/plain");
  response.end(fs.readFileSync(file));
});

await new Promise((done) => server.unref().listen(0, "127.0.0.1", done));
const origin = `http://127.0.0.1:${server.address().port}`;

// Starts a browser, on a copy of what an earlier one left on disk if that's given.
export function launch(earlier) {
  const profile = fs.mkdtempSync(path.join(scratch, "profile-"));
  if (earlier) fs.cpSync(earlier.profile, profile, { recursive: true, filter: isNotLock });
  const flags = ["--headless", "--remote-debugging-pipe", `--user-data-dir=${profile}`];

  // Chromium's sandbox refuses to run as root.
  if (process.getuid() === 0 || process.env.STET_NO_BROWSER_SANDBOX) flags.push("--no-sandbox");
  const child = spawn(process.env.CHROME_PATH ?? "chromium", flags, {
    detached: true,
    stdio: ["ignore", "ignore", "ignore", "pipe", "pipe"],
  });

  running.add(child);
  const send = connect(child.stdio[3], child.stdio[4]);
  return {
    profile,
    newTab: () => newTab(send),
    async kill() {
      running.delete(child);
      process.kill(-child.pid, "SIGKILL");
      await new Promise((done) => child.on("close", done));
    },
  };
}

function isNotLock(file) {
  return !path.basename(file).startsWith("Singleton");
}

// The DevTools protocol sends JSON, with a zero byte after each message.
function connect(output, input) {
  const waiting = new Map();
  let lastId = 0, unread = "";
  input.setEncoding("utf8").on("data", (text) => {
    const messages = (unread + text).split("\0");
    unread = messages.pop();
    for (const message of messages.map((it) => JSON.parse(it))) waiting.get(message.id)?.(message);
  });

  return (method, params, sessionId) => new Promise((resolve, reject) => {
    waiting.set(++lastId, ({ result, error }) => {
      if (error) reject(new Error(`${method}: ${error.message}`));
      else resolve(result);
    });

    output.write(JSON.stringify({ id: lastId, method, params, sessionId }) + "\0");
  });
}

async function newTab(sendToBrowser) {
  const { targetId } = await sendToBrowser("Target.createTarget", { url: "about:blank" });
  const { sessionId } = await sendToBrowser("Target.attachToTarget", { targetId, flatten: true });
  const send = (method, params) => sendToBrowser(method, params, sessionId);
  const tab = {
    send,
    visit: (address) => send("Page.navigate", { url: origin + address }),
    resize: (width, height, mobile = false) =>
      send("Emulation.setDeviceMetricsOverride", { width, height, mobile, deviceScaleFactor: 1 }),

    // Runs a function in the page, and gives its answer.
    async run(code, ...values) {
      const expression = `(${code})(...${JSON.stringify(values)})`;
      const reply = await send("Runtime.evaluate", { expression, awaitPromise: true, returnByValue: true });
      if (reply.exceptionDetails) throw new Error(reply.exceptionDetails.exception.description);
      return reply.result.value;
    },

    texts: (selector) =>
      tab.run((it) => [...document.querySelectorAll(it)].map((found) => found.textContent), selector),
    shows: async (selector) => (await tab.texts(selector)).length > 0,
    click: (x, y) => Promise.all(["mousePressed", "mouseReleased"].map((type) =>
      send("Input.dispatchMouseEvent", { type, x, y, button: "left", clickCount: 1 }))),
    async tap(x, y) {
      await send("Input.dispatchTouchEvent", { type: "touchStart", touchPoints: [{ x, y }] });
      await send("Input.dispatchTouchEvent", { type: "touchEnd", touchPoints: [] });
    },

    clickOn: (selector) => tab.run((it) => document.querySelector(it).click(), selector),
    press: (key) => Promise.all(["keyDown", "keyUp"].map((type) =>
      send("Input.dispatchKeyEvent", { type, key }))),
  };

  await tab.resize(1280, 800);
  return tab;
}

export async function until(isDone) {
  const deadline = Date.now() + 30_000;
  while (!(await isDone())) {
    if (Date.now() > deadline) throw new Error(`This never came true: ${isDone}`);
    await sleep(50);
  }
}
