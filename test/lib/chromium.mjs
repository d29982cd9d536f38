// Drives the built site in Chromium, by the DevTools protocol.
import { spawn, spawnSync } from "node:child_process";
import fs from "node:fs";
import http from "node:http";
import os from "node:os";
import path from "node:path";

const time_limit_ms = 240_000;
const content_types = { ".html": "text/html", ".js": "text/javascript", ".css": "text/css" };

function find_chromium() {
  const names = [process.env.CHROME, process.env.CHROME_PATH, "chromium", "google-chrome"];
  return names.find((name) => name && spawnSync(name, ["--version"]).status === 0);
}

async function serve_site() {
  const server = http.createServer((request, response) => {
    const { pathname } = new URL(request.url, "http://site");
    const file = path.join(process.env.SITE, pathname === "/" ? "index.html" : pathname);
    if (!fs.existsSync(file)) return response.writeHead(404).end();
    response.setHeader("content-type", content_types[path.extname(file)] ?? "text/plain");
    response.end(fs.readFileSync(file));
  });

  await new Promise((resolve) => server.listen(0, "127.0.0.1", resolve));
  return server;
}

// Returns a function that sends a command and waits for its result.
function connect(browser) {
  const waiting = new Map();
  let last_id = 0, unread = "";
  browser.stdio[4].setEncoding("utf8").on("data", (chunk) => {
    const messages = (unread + chunk).split("\0");
    unread = messages.pop();
    for (const message of messages.map((text) => JSON.parse(text))) waiting.get(message.id)?.(message);
  });

  return async (method, params = {}, sessionId) => {
    const id = ++last_id;
    browser.stdio[3].write(JSON.stringify({ id, method, params, sessionId }) + "\0");
    const { result, error } = await new Promise((resolve) => waiting.set(id, resolve));
    if (error) throw new Error(`${method}: ${error.message}`);
    return result;
  };
}

// Opens the site with nothing saved, and gives `steps` the function that sends that tab a command.
export async function with_tab(steps) {
  const program = find_chromium();
  if (!program) return fs.writeFileSync(process.env.SKIP_FILE, "Chromium wasn't found.");

  const server = await serve_site();
  const profile = fs.mkdtempSync(path.join(os.tmpdir(), "flatter-a-crow-"));
  const flags = ["--headless", "--remote-debugging-pipe", `--user-data-dir=${profile}`];

  // Chromium's own sandbox doesn't start for root.
  if (process.getuid() === 0) flags.push("--no-sandbox");
  const stdio = ["ignore", "ignore", "ignore", "pipe", "pipe"];
  const browser = spawn(program, flags, { stdio, timeout: time_limit_ms });
  const ended = new Promise((resolve) => browser.on("close", resolve));
  const send = connect(browser);

  async function run() {
    const permissions = ["clipboardReadWrite", "clipboardSanitizedWrite"];
    await send("Browser.grantPermissions", { permissions });
    const url = `http://127.0.0.1:${server.address().port}/`;
    const { targetId } = await send("Target.createTarget", { url: "about:blank" });
    const { sessionId } = await send("Target.attachToTarget", { targetId, flatten: true });
    await send("Emulation.setFocusEmulationEnabled", { enabled: true }, sessionId);
    await send("Page.navigate", { url }, sessionId);
    await steps((method, params) => send(method, params, sessionId));
  }

  try {
    await Promise.race([run(), ended.then(() => Promise.reject(new Error("Chromium ended early.")))]);
  } finally {
    browser.kill();
    await ended;
    server.close();
    fs.rmSync(profile, { recursive: true, force: true, maxRetries: 10 });
  }
}
