#!/usr/bin/env node
// Kills the browser in the middle of a search, and makes a move while the page is reopening.
import assert from "node:assert/strict";
import fs from "node:fs";
import { setTimeout as sleep } from "node:timers/promises";
import { launch, until } from "./lib/chromium.mjs";

const firstRiver = "/?river=1&length=short";

function readSaves(tab) {
  return tab.run(() => {
    const read = (name) => Object.entries(localStorage).find(([key]) => key.endsWith(name))?.[1];
    return { logbooks: JSON.parse(read("/logbooks") ?? "{}"), order: read("/recent-rivers") };
  });
}

const countEntries = async (tab) => (await tab.texts(".entry")).length;

// The page may ignore a move as it opens, so she tries a harmless one until it's answered.
async function open(tab, address) {
  await tab.visit(address);
  await until(async () => {
    await tab.press("c");
    return (await tab.texts(".message"))[0]?.startsWith("The cross isn’t in a charted eddy.");
  });
}

// A second hint brings the cross to its point.
async function markByHints(tab) {
  const before = await countEntries(tab);
  await tab.press("h");
  await tab.press("h");
  await until(async () => {
    await tab.press("m");
    return await countEntries(tab) > before;
  });
}

async function searchAndCrash() {
  const browser = launch(), tab = await browser.newTab();
  await open(tab, firstRiver);
  await tab.click(522, 498);
  await sleep(9000);
  for (const [x, y] of [[514, 403], [197, 464], [343, 502]]) await tab.click(x, y);
  const pause = sleep(15_000);

  // She makes marks and a cast on another river too, which puts that one first.
  await open(tab, "/?river=3&length=short");
  while (!(await tab.shows(".cast"))) await markByHints(tab);
  await tab.clickOn(".cast");
  await Promise.all([pause, sleep(3000)]);
  const saved = await readSaves(tab);
  assert.deepEqual(saved.logbooks["1-short"], { entries: [5, 4, 0, 2], misses: 0, hints: 0, casts: [] });
  assert.equal(saved.logbooks["3-short"].casts.length, 1);
  await browser.kill();
  return { crashed: browser, saved };
}

const { crashed, saved } = await searchAndCrash();

// What the crash took comes back from IndexedDB, which this keeps busy as a slow disk would.
async function holdUpTheDisk(browser) {
  const tab = await browser.newTab();
  await tab.visit("/blank");
  if ((await readSaves(tab)).logbooks["3-short"]?.casts.length === 1) {
    fs.writeFileSync(process.env.SKIP_FILE, "The browser lost nothing when it was killed.");
    process.exit(0);
  }

  await tab.run(async () => {
    for (const { name } of await indexedDB.databases()) {
      const opened = await new Promise((done) => { indexedDB.open(name).onsuccess = done; });
      const database = opened.target.result, stores = [...database.objectStoreNames];
      const store = database.transaction(stores, "readwrite").objectStore(stores[0]);
      const stayBusy = () => { if (!window.isReleased) store.count().onsuccess = stayBusy; };
      stayBusy();
    }
  });

  return () => tab.run(() => { window.isReleased = true; });
}

// The early move may count, as one miss or one hint. Everything else has to be as she left it.
async function expectAllKept(tab, figure) {
  for (const isReloaded of [false, true]) {
    if (isReloaded) await tab.visit(firstRiver);
    await until(async () => await countEntries(tab) === 4);
    await sleep(300);
    const now = await readSaves(tab), first = now.logbooks["1-short"];
    assert.ok(first[figure] <= 1);
    first[figure] = 0;
    assert.deepEqual(now, saved);
    assert.deepEqual(await tab.texts(".hooks"), ["1 hook in hand"]);
  }
}

const earlyMoves = { misses: (tab) => tab.click(480, 300), hints: (tab) => tab.press("h") };

for (const [figure, move] of Object.entries(earlyMoves)) {
  console.log(`Trying early ${figure} while the disk is slow`);
  const browser = launch(crashed), release = await holdUpTheDisk(browser), tab = await browser.newTab();
  await tab.visit(firstRiver);
  await until(() => tab.shows(".notebook"));
  await move(tab);
  assert.match((await tab.texts(".message"))[0], /^Your notebook was still opening/);
  await release();
  await expectAllKept(tab, figure);
  await browser.kill();
}

for (const [figure, delay] of [["misses", 100], ["misses", 200], ["misses", 400], ["hints", 200]]) {
  console.log(`Trying early ${figure} after ${delay} ms`);
  const browser = launch(crashed), tab = await browser.newTab();
  await tab.visit(firstRiver);
  await sleep(delay);
  await earlyMoves[figure](tab);
  await expectAllKept(tab, figure);
  await browser.kill();
}
