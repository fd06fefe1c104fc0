// Serves the built site, and drives it in Chromium, for the scripts in test/.
import { spawn } from "node:child_process";
import { once } from "node:events";
import { existsSync, mkdtempSync, readFileSync, rmSync, writeFileSync } from "node:fs";
import { createServer } from "node:http";
import { tmpdir } from "node:os";
import { delimiter, extname, join } from "node:path";

const { CHROME, CHROME_PATH, PATH, SITE, SKIP_FILE } = process.env;
const onPath = ["chromium", "chromium-browser", "google-chrome", "chrome-headless-shell"]
  .flatMap(name => PATH.split(delimiter).map(folder => join(folder, name)));
const chromium = [CHROME, CHROME_PATH, ...onPath].find(file => file && existsSync(file));
if (!chromium) {
  writeFileSync(SKIP_FILE, "Chromium wasn't found.");
  process.exit(0);
}

const types = { ".html": "text/html", ".js": "text/javascript", ".css": "text/css" };
const server = createServer((request, response) => {
  const file = join(SITE, request.url === "/" ? "index.html" : request.url);
  if (!existsSync(file)) return response.writeHead(404).end();
  response.writeHead(200, { "content-type": types[extname(file)] ?? "" }).end(readFileSync(file));
}).listen(0, "127.0.0.1");
await once(server, "listening");
server.unref();

const waiting = new Map();
let browser, lastId = 0, sessionId;

function launch(profile, moreFlags) {
  // Chromium won't start its sandbox as root.
  const flags = ["--headless", "--remote-debugging-pipe", `--user-data-dir=${profile}`, ...moreFlags];
  if (process.getuid() === 0) flags.push("--no-sandbox");

  // It gets a process group, so that its helpers end with it and don't go on writing to the profile.
  const stdio = ["ignore", "ignore", "ignore", "pipe", "pipe"];
  browser = spawn(chromium, flags, { stdio, detached: true });

  let unread = "";
  browser.stdio[4].setEncoding("utf8").on("data", text => {
    const messages = (unread + text).split("\0");
    unread = messages.pop();
    for (const reply of messages.map(JSON.parse)) waiting.get(reply.id)?.(reply);
  });
}

export async function send(method, params) {
  const id = ++lastId;
  browser.stdio[3].write(JSON.stringify({ id, sessionId, method, params }) + "\0");
  const { result, error } = await new Promise(resolve => waiting.set(id, resolve));
  const failure = error ?? result.exceptionDetails;
  if (failure) throw new Error(`${method}: ${JSON.stringify(failure)}`);
  return result;
}

export async function inPage(code, ...args) {
  const expression = `(${code})(...${JSON.stringify(args)})`;
  const reply = await send("Runtime.evaluate", { expression, awaitPromise: true, returnByValue: true });
  return reply.result.value;
}

export async function until(code, ...args) {
  const deadline = Date.now() + 60_000;
  while (!(await inPage(code, ...args))) {
    if (Date.now() > deadline) throw new Error(`never true of ${args}: ${code}`);
    await new Promise(resolve => setTimeout(resolve, 50));
  }
}

export async function click(x, y) {
  for (const type of ["mousePressed", "mouseReleased"]) {
    await send("Input.dispatchMouseEvent", { type, x, y, button: "left", clickCount: 1 });
  }
}

// Loads the page afresh in a window of this size, and waits for its first picture.
export async function open(width, height, ratio = 1) {
  await send("Emulation.setDeviceMetricsOverride", { width, height, deviceScaleFactor: ratio, mobile: false });
  await send("Page.navigate", { url: `http://127.0.0.1:${server.address().port}/` });
  await until(width => document.querySelector("#sky")?.width === width, width * ratio);
}

// Takes these steps in a new browser, and then stops it.
export async function inTab(steps, flags = []) {
  const profile = mkdtempSync(join(tmpdir(), "cloud-wringer-"));
  launch(profile, flags);
  sessionId = undefined;
  try {
    const { targetId } = await send("Target.createTarget", { url: "about:blank" });
    ({ sessionId } = await send("Target.attachToTarget", { targetId, flatten: true }));
    await steps();
  } finally {
    process.kill(-browser.pid, "SIGKILL");
    await once(browser, "exit");
    rmSync(profile, { recursive: true, force: true, maxRetries: 10 });
  }
}
