#!/usr/bin/env node
// When the browser won't copy a link, the page says so, and its address already holds the case.
// A page test's browser always copies, so this drives Chromium itself.
import assert from "node:assert/strict";
import { setTimeout as sleep } from "node:timers/promises";
import { openTab } from "./chromium.mjs";

const { url, send, read, close } = await openTab({ "permissions-policy": "clipboard-write=()" });

async function eventually(expression) {
  for (let looks = 0; looks < 600; looks++) {
    const value = await read(expression);
    if (value) return value;
    await sleep(100);
  }
  assert.fail(`this never came true: ${expression}`);
}

async function typeEstate(text) {
  await read(`document.querySelector(".size input").select()`);
  await send("Input.insertText", { text });
}

async function click(label) {
  const { x, y, width, height } = await read(`
    [...document.querySelectorAll("button")].find(it => it.textContent === "${label}").getBoundingClientRect().toJSON()
  `);
  for (const type of ["mousePressed", "mouseReleased"]) {
    await send("Input.dispatchMouseEvent", { type, x: x + width / 2, y: y + height / 2, button: "left", clickCount: 1 });
  }
}

try {
  await send("Emulation.setFocusEmulationEnabled", { enabled: true });
  await send("Page.navigate", { url });
  await eventually(`document.querySelector(".size input") !== null`);

  // This notes the address at the very moment that the notice appears.
  await read(`
    new MutationObserver(() => {
      const notice = document.querySelector(".toast")?.textContent;
      if (notice) window.seen ??= { notice, address: location.href };
    }).observe(document.body, { childList: true, subtree: true });
  `);

  // The address rests after the first change, so by itself it wouldn't yet follow the second.
  await typeEstate("250");
  await read(`document.activeElement.blur()`);
  await typeEstate("300");
  await click("Copy link");

  const { notice, address } = await eventually("window.seen");
  assert.match(notice, /^This browser wouldn’t copy\. The link is in its address bar\./);
  assert.equal(JSON.parse(new URL(address).searchParams.get("case")).estate, 300);
} finally {
  await close();
}
