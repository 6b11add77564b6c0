#!/usr/bin/env node
// A touch that stops a gliding page on the chart leaves the estate alone, and a tap there moves it.
// A page test's finger never leaves the page gliding, so this drives Chromium itself.
import assert from "node:assert/strict";
import { setTimeout as sleep } from "node:timers/promises";
import { openTab } from "./chromium.mjs";

const { url, send, read, close } = await openTab();
const estate = () => read(`document.querySelector(".size input").value`);
const chart = () => read(`document.querySelector(".growth")?.getBoundingClientRect().toJSON()`);

// Each touch says when it happened, so that a busy machine doesn't change the gesture.
const touch = (type, y, ms) =>
  send("Input.dispatchTouchEvent", { type, touchPoints: y ? [{ x: 300, y }] : [], timestamp: ms / 1000 });

function tap(y) {
  const now = Date.now();
  return Promise.all([touch("touchStart", y, now), touch("touchEnd", null, now + 40)]);
}

async function flick() {
  const start = Date.now() - 100;
  const steps = [touch("touchStart", 700, start)];
  for (let step = 1; step <= 10; step++) steps.push(touch("touchMove", 700 - 25 * step, start + 10 * step));
  await Promise.all([...steps, touch("touchEnd", null, start + 100)]);
}

// Returns false if the touch missed the chart or the glide, as it may on a busy machine.
async function stopGlideOnChart() {
  await send("Page.navigate", { url });
  do await sleep(500); while (!(await chart()));
  await read(`
    scrollBy(0, ${(await chart()).top - 900});
    addEventListener("scroll", event => window.scrolledAt = event.timeStamp);
    addEventListener("pointerdown", event => window.landed = {
      isOnChart: event.target.closest(".growth") !== null,
      isGliding: event.timeStamp - window.scrolledAt < 50,
    }, true);
  `);
  await sleep(500);
  await flick();
  for (let looks = 0; looks < 100 && (await chart()).top > 560; looks++) await sleep(10);
  await tap(Math.min((await chart()).top + 40, 790));
  await sleep(1500);
  return read("landed.isOnChart && landed.isGliding");
}

try {
  await send("Emulation.setDeviceMetricsOverride", { width: 390, height: 800, deviceScaleFactor: 1, mobile: true });
  await send("Emulation.setTouchEmulationEnabled", { enabled: true });

  for (let tries = 1; !(await stopGlideOnChart()); tries++) {
    assert.ok(tries < 30, "no touch landed on the chart while the page was gliding");
  }

  assert.equal(await estate(), "200", "stopping the glide moved the estate");

  // Chromium also draws a tap that just misses the chart onto it.
  await read(`document.querySelector(".growth").scrollIntoView({ block: "center" })`);
  await sleep(500);
  await tap((await chart()).bottom + 3);
  await sleep(1000);
  assert.equal(await estate(), "200", "a tap beside the chart moved the estate");

  await tap((await chart()).top + 100);
  for (let looks = 0; looks < 100 && (await estate()) === "200"; looks++) await sleep(100);
  assert.equal(await estate(), "528", "a tap on the still chart should move the estate to that point");
} finally {
  await close();
}
