// Running the built site in Chromium, for the scripts in test/.
import assert from "node:assert/strict";
import { spawn } from "node:child_process";
import { once } from "node:events";
import { mkdtemp, readFile, rm } from "node:fs/promises";
import { createServer } from "node:http";
import { tmpdir } from "node:os";
import { extname, join } from "node:path";

// The papers that a tab can print on, in millimeters.
export const a4 = { name: "A4", width: 210, height: 297 };
export const letter = { name: "Letter", width: 215.9, height: 279.4 };

// Calls `check` with a function that opens the site in a new tab, in a browser that has nothing saved.
export async function withSite(check) {
  const server = await serve(process.env.SITE);
  const profile = await mkdtemp(join(tmpdir(), "loose-sheet-"));
  const chromium = startChromium(profile);
  try {
    await check(() => openTab(chromium, `http://127.0.0.1:${server.address().port}/`));
  } finally {
    server.close();
    await chromium.stop();
    await rm(profile, { recursive: true, maxRetries: 5 });
  }
}

async function serve(folder) {
  const types = { ".html": "text/html", ".js": "text/javascript", ".svg": "image/svg+xml" };
  const server = createServer(async (request, response) => {
    const { pathname } = new URL(request.url, "http://127.0.0.1");
    const file = join(folder, pathname === "/" ? "index.html" : pathname);
    const body = await readFile(file).catch(() => null);
    response.writeHead(body ? 200 : 404, { "content-type": types[extname(file)] ?? "text/plain" }).end(body);
  });
  await once(server.listen(0, "127.0.0.1"), "listening");
  return server;
}

// `send` makes one call of the DevTools protocol, whose messages each end with a zero byte.
function startChromium(profile) {
  const flags = ["--headless", "--remote-debugging-pipe", "--disable-background-networking",
    "--force-prefers-reduced-motion", `--user-data-dir=${profile}`];
  if (process.env.STET_NO_BROWSER_SANDBOX) flags.push("--no-sandbox");
  const program = process.env.CHROME_PATH ?? "chromium";
  const child = spawn(program, flags, { stdio: ["ignore", "ignore", "ignore", "pipe", "pipe"], timeout: 300_000 });
  const ended = once(child, "close");
  const waiting = [];
  let unread = "";
  child.stdio[4].setEncoding("utf8").on("data", chunk => {
    const messages = (unread + chunk).split("\0");
    unread = messages.pop();
    for (const message of messages.map(text => JSON.parse(text))) waiting[message.id]?.(message);
  });

  async function send(method, params = {}, sessionId) {
    const reply = new Promise(resolve => waiting.push(resolve));
    child.stdio[3].write(JSON.stringify({ id: waiting.length - 1, method, params, sessionId }) + "\0");
    const { result, error } = await Promise.race([reply, ended.then(() => ({ error: "Chromium ended" }))]);
    assert(!error && !result.exceptionDetails, `${method}: ${JSON.stringify(error ?? result.exceptionDetails)}`);
    return result;
  }

  // Chromium quits when its pipe is closed.
  return { send, stop: () => { child.stdio[3].end(); return ended; } };
}

async function openTab(chromium, url) {
  const { targetId } = await chromium.send("Target.createTarget", { url: "about:blank" });
  const { sessionId } = await chromium.send("Target.attachToTarget", { targetId, flatten: true });
  const send = (method, params) => chromium.send(method, params, sessionId);
  await send("Page.navigate", { url });
  return {
    async run(inPage, ...args) {
      const expression = `(${inPage})(...${JSON.stringify(args)})`;
      return (await send("Runtime.evaluate", { expression, awaitPromise: true, returnByValue: true })).result.value;
    },
    resize: (width, height) =>
      send("Emulation.setDeviceMetricsOverride", { width, height, deviceScaleFactor: 1, mobile: false }),
    // One of a quick run of clicks, of which this is number `clickCount`.
    async click({ x, y }, clickCount) {
      for (const type of ["mousePressed", "mouseReleased"]) {
        await send("Input.dispatchMouseEvent", { type, x, y, button: "left", clickCount });
      }
    },
    // Motion is reduced so that folds are quick, but that would hide an animation that spoils the paper.
    async print({ width, height }) {
      await send("Emulation.setEmulatedMedia", { features: [{ name: "prefers-reduced-motion", value: "no-preference" }] });
      const { data } = await send("Page.printToPDF",
        { paperWidth: width / 25.4, paperHeight: height / 25.4, preferCSSPageSize: true });
      await send("Emulation.setEmulatedMedia", { features: [] });
      return Buffer.from(data, "base64");
    },
  };
}
