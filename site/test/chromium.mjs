// Serves the built page and drives Chromium, for the scripts beside this one. It isn't one itself.
import assert from "node:assert/strict";
import { spawn } from "node:child_process";
import { once } from "node:events";
import { mkdtemp, readFile, rm } from "node:fs/promises";
import { createServer } from "node:http";
import { tmpdir } from "node:os";
import { extname, join } from "node:path";

const types = { ".html": "text/html", ".js": "text/javascript", ".css": "text/css" };

async function serve(headers) {
  const server = createServer(async (request, response) => {
    const path = new URL(request.url, "http://localhost").pathname.replace(/\/$/, "/index.html");
    const body = await readFile(join(process.env.SITE, path)).catch(() => null);
    response.writeHead(body ? 200 : 404, { "content-type": types[extname(path)] ?? "text/plain", ...headers });
    response.end(body);
  }).listen(0, "127.0.0.1");
  await once(server, "listening");
  return server;
}

// Opens a blank tab. `send` gives it a DevTools command, and `read` evaluates an expression in it.
// The page is at `url`, and is served with any `headers`.
export async function openTab(headers = {}) {
  const server = await serve(headers);

  // Chromium won't start its own sandbox for root.
  const profile = await mkdtemp(join(tmpdir(), "chromium-"));
  const flags = ["--headless", "--remote-debugging-pipe", `--user-data-dir=${profile}`];
  if (process.getuid?.() === 0) flags.push("--no-sandbox");
  const chromium = spawn(process.env.CHROME_PATH ?? "chromium", flags, {
    stdio: ["ignore", "ignore", "ignore", "pipe", "pipe"],
    timeout: 300_000,
  });

  const waiting = new Map();
  let unread = "", sessionId;
  chromium.stdio[4].setEncoding("utf8").on("data", text => {
    const messages = (unread + text).split("\0");
    unread = messages.pop();
    for (const message of messages.map(JSON.parse)) waiting.get(message.id)?.(message);
  });

  async function send(method, params) {
    const id = waiting.size + 1;
    chromium.stdio[3].write(JSON.stringify({ id, method, params, sessionId }) + "\0");
    const { result, error } = await new Promise(resolve => waiting.set(id, resolve));
    assert.ifError(error);
    return result;
  }

  const read = async expression =>
    (await send("Runtime.evaluate", { expression, returnByValue: true })).result.value;

  async function close() {
    chromium.kill();
    await once(chromium, "close");
    server.close();
    await rm(profile, { recursive: true, force: true, maxRetries: 10 });
  }

  const { targetId } = await send("Target.createTarget", { url: "about:blank" });
  ({ sessionId } = await send("Target.attachToTarget", { targetId, flatten: true }));
  return { url: `http://127.0.0.1:${server.address().port}/`, send, read, close };
}
