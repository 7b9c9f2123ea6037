#!/usr/bin/env node
// Checks that the wait for storage ends, and marks are kept, where IndexedDB can't be opened.
import assert from "node:assert/strict";
import { setTimeout as sleep } from "node:timers/promises";
import { launch, until } from "./lib/chromium.mjs";

const browser = launch(), tab = await browser.newTab();
await tab.send("Page.enable");
await tab.send("Page.addScriptToEvaluateOnNewDocument", {
  source: `IDBFactory.prototype.open = () => {
    window.wasRefused = true;
    throw new DOMException("IndexedDB is blocked.", "SecurityError");
  };`,
});

async function open() {
  await tab.visit("/?river=1&length=short");
  await until(() => tab.shows(".notebook"));
  await sleep(3000);
  assert.ok(await tab.run(() => window.wasRefused));
}

const tallies = () => tab.texts(".chapter h2 span");

await open();
await tab.click(522, 498);
await until(() => tab.shows(".entry"));
assert.deepEqual(await tallies(), ["1 of 4", "0 of 11"]);
await open();
assert.deepEqual(await tallies(), ["1 of 4", "0 of 11"]);
await browser.kill();
