#!/usr/bin/env node
// A touch that stops a gliding page on the chart leaves the estate alone, and a tap there moves it.
// A page test's finger never leaves the page gliding, so this drives Chromium itself.
import assert from "node:assert/strict";
import { spawn } from "node:child_process";
import { once } from "node:events";
import { mkdtemp, readFile, rm } from "node:fs/promises";
import { createServer } from "node:http";
import { tmpdir } from "node:os";
import { extname, join } from "node:path";
import { setTimeout as sleep } from "node:timers/promises";

const types = { ".html": "text/html", ".js": "text/javascript", ".css": "text/css" };
const server = createServer(async (request, response) => {
  const path = new URL(request.url, "http://localhost").pathname.replace(/\/$/, "/index.html");
  const body = await readFile(join(process.env.SITE, path)).catch(() => null);
  response.writeHead(body ? 200 : 404, { "content-type": types[extname(path)] ?? "text/plain" });
  response.end(body);
}).listen(0, "127.0.0.1");
await once(server, "listening");

// Chromium won't start its own sandbox for root.
const profile = await mkdtemp(join(tmpdir(), "glide-"));
const flags = ["--headless", "--remote-debugging-pipe", `--user-data-dir=${profile}`];
if (process.getuid?.() === 0) flags.push("--no-sandbox");
const chromium = spawn(process.env.CHROME_PATH ?? "chromium", flags, {
  stdio: ["ignore", "ignore", "ignore", "pipe", "pipe"],
  timeout: 300_000,
});

const waiting = new Map();
let unread = "", sessionId;
chromium.stdio[4].setEncoding("utf8").on("data", text => {
  const messages = (unread + text).split("\0");
  unread = messages.pop();
  for (const message of messages.map(JSON.parse)) waiting.get(message.id)?.(message);
});

async function send(method, params) {
  const id = waiting.size + 1;
  chromium.stdio[3].write(JSON.stringify({ id, method, params, sessionId }) + "\0");
  const { result, error } = await new Promise(resolve => waiting.set(id, resolve));
  assert.ifError(error);
  return result;
}

const read = async expression =>
  (await send("Runtime.evaluate", { expression, returnByValue: true })).result.value;
const estate = () => read(`document.querySelector(".size input").value`);
const chart = () => read(`document.querySelector(".growth")?.getBoundingClientRect().toJSON()`);

// Each touch says when it happened, so that a busy machine doesn't change the gesture.
const touch = (type, y, ms) =>
  send("Input.dispatchTouchEvent", { type, touchPoints: y ? [{ x: 300, y }] : [], timestamp: ms / 1000 });

function tap(y) {
  const now = Date.now();
  return Promise.all([touch("touchStart", y, now), touch("touchEnd", null, now + 40)]);
}

async function flick() {
  const start = Date.now() - 100;
  const steps = [touch("touchStart", 700, start)];
  for (let step = 1; step <= 10; step++) steps.push(touch("touchMove", 700 - 25 * step, start + 10 * step));
  await Promise.all([...steps, touch("touchEnd", null, start + 100)]);
}

// Returns false if the touch missed the chart or the glide, as it may on a busy machine.
async function stopGlideOnChart() {
  await send("Page.navigate", { url: `http://127.0.0.1:${server.address().port}/` });
  do await sleep(500); while (!(await chart()));
  await read(`
    scrollBy(0, ${(await chart()).top - 900});
    addEventListener("scroll", event => window.scrolledAt = event.timeStamp);
    addEventListener("pointerdown", event => window.landed = {
      isOnChart: event.target.closest(".growth") !== null,
      isGliding: event.timeStamp - window.scrolledAt < 50,
    }, true);
  `);
  await sleep(500);
  await flick();
  for (let looks = 0; looks < 100 && (await chart()).top > 560; looks++) await sleep(10);
  await tap(Math.min((await chart()).top + 40, 790));
  await sleep(1500);
  return read("landed.isOnChart && landed.isGliding");
}

try {
  const { targetId } = await send("Target.createTarget", { url: "about:blank" });
  ({ sessionId } = await send("Target.attachToTarget", { targetId, flatten: true }));
  await send("Emulation.setDeviceMetricsOverride", { width: 390, height: 800, deviceScaleFactor: 1, mobile: true });
  await send("Emulation.setTouchEmulationEnabled", { enabled: true });

  for (let tries = 1; !(await stopGlideOnChart()); tries++) {
    assert.ok(tries < 30, "no touch landed on the chart while the page was gliding");
  }

  assert.equal(await estate(), "200", "stopping the glide moved the estate");

  // Chromium also draws a tap that just misses the chart onto it.
  await read(`document.querySelector(".growth").scrollIntoView({ block: "center" })`);
  await sleep(500);
  await tap((await chart()).bottom + 3);
  await sleep(1000);
  assert.equal(await estate(), "200", "a tap beside the chart moved the estate");

  await tap((await chart()).top + 100);
  for (let looks = 0; looks < 100 && (await estate()) === "200"; looks++) await sleep(100);
  assert.equal(await estate(), "528", "a tap on the still chart should move the estate to that point");
} finally {
  chromium.kill();
  await once(chromium, "close");
  server.close();
  await rm(profile, { recursive: true, force: true, maxRetries: 10 });
}
