// Drives the built page in Chromium, for what a page test can't do to a canvas.
import { spawn } from "node:child_process";
import fs from "node:fs";
import http from "node:http";
import os from "node:os";
import path from "node:path";
import { setTimeout as sleep } from "node:timers/promises";

const types = {
  ".html": "text/html",
  ".css": "text/css",
  ".js": "text/javascript",
  ".mjs": "text/javascript",
  ".wasm": "application/wasm",
};

export function skip(reason) {
  fs.writeFileSync(process.env.SKIP_FILE, reason);
  process.exit(0);
}

async function serve() {
  const server = http.createServer((request, response) => {
    const file = path.join(process.env.SITE, request.url === "/" ? "index.html" : request.url);
    if (!fs.existsSync(file)) return response.writeHead(404).end();
    response.writeHead(200, { "content-type": types[path.extname(file)] ?? "text/plain" });
    response.end(fs.readFileSync(file));
  });

  await new Promise((done) => server.listen(0, "127.0.0.1", done));
  return `http://127.0.0.1:${server.address().port}/`;
}

// Returns a function that sends one command of the DevTools protocol.
function launch(flags) {
  const profile = fs.mkdtempSync(path.join(os.tmpdir(), "indigo-"));
  const chromium = spawn(
    process.env.CHROME_PATH ?? "chromium",
    ["--headless", "--no-sandbox", "--remote-debugging-pipe", `--user-data-dir=${profile}`, ...flags],
    { stdio: ["ignore", "ignore", "ignore", "pipe", "pipe"], detached: true },
  );

  chromium.on("error", () => skip("Chromium wasn't found."));
  process.on("exit", () => {
    if (chromium.pid) process.kill(-chromium.pid, "SIGKILL");
    fs.rmSync(profile, { recursive: true, force: true, maxRetries: 10 });
  });

  const waiting = new Map();
  let unread = "";
  chromium.stdio[4].on("data", (text) => {
    const messages = (unread + text).split("\0");
    unread = messages.pop();
    for (const message of messages.map((each) => JSON.parse(each))) waiting.get(message.id)?.(message);
  });

  return (method, params, sessionId) =>
    new Promise((done, fail) => {
      const id = waiting.size + 1;
      waiting.set(id, ({ result, error }) => (error ? fail(Error(error.message)) : done(result)));
      chromium.stdio[3].write(`${JSON.stringify({ id, method, params, sessionId })}\0`);
    });
}

export async function until(what, condition) {
  const deadline = Date.now() + 90_000;
  while (!(await condition())) {
    if (Date.now() > deadline) throw Error(`gave up waiting until ${what}`);
    await sleep(100);
  }
}

// Opens the page with reduced motion, so that nothing sways. `prepare` runs in the page
// before its own script does.
export async function openPage(prepare, flags = []) {
  const url = await serve();
  const toBrowser = launch(flags);
  const { targetId } = await toBrowser("Target.createTarget", { url: "about:blank" });
  const { sessionId } = await toBrowser("Target.attachToTarget", { targetId, flatten: true });
  const send = (method, params) => toBrowser(method, params, sessionId);

  async function run(code, argument) {
    const expression = `(${code})(${JSON.stringify(argument)})`;
    const reply = await send("Runtime.evaluate", { expression, returnByValue: true, awaitPromise: true });
    if (reply.exceptionDetails) throw Error(reply.exceptionDetails.exception.description);
    return reply.result.value;
  }

  const press = (label) =>
    until(`${label} can be pressed`, () =>
      run((label) => {
        const controls = [...document.querySelectorAll("button:enabled, label")];
        const control = controls.find((each) => each.textContent === label);
        control?.click();
        return control !== undefined;
      }, label),
    );

  // A hash of each canvas that matches, once the page has had time to draw.
  const pictures = (selector) =>
    run(async (selector) => {
      for (let frame = 0; frame < 3; frame++) await new Promise(requestAnimationFrame);
      return [...document.querySelectorAll(selector)].map((canvas) =>
        [...canvas.toDataURL()].reduce((hash, letter) => (hash * 31 + letter.charCodeAt(0)) | 0, 0),
      );
    }, selector);

  async function settledPictures(selector, count) {
    let last = [];
    await until(`${count} pictures have settled`, async () => {
      const before = last;
      await sleep(1000);
      last = await pictures(selector);
      return last.length === count && `${last}` === `${before}`;
    });

    return last;
  }

  const tally = () => run(() => document.querySelector(".tally")?.textContent);

  await send("Page.enable");
  await send("Page.addScriptToEvaluateOnNewDocument", { source: `(${prepare})()` });
  await send("Emulation.setDeviceMetricsOverride", { width: 1168, height: 760, deviceScaleFactor: 1, mobile: false });
  await send("Emulation.setEmulatedMedia", { features: [{ name: "prefers-reduced-motion", value: "reduce" }] });
  await send("Page.navigate", { url });
  return { toBrowser, run, press, pictures, settledPictures, tally };
}
