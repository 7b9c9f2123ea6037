#!/usr/bin/env node
// Checks the map's buttons on small screens. A page test can't enlarge the browser's text.
import assert from "node:assert/strict";
import { launch, until } from "./lib/chromium.mjs";

const browser = launch(), tab = await browser.newTab();
await tab.send("Page.enable");
await tab.send("Emulation.setTouchEmulationEnabled", { enabled: true });

// Gives each button's name and box, once the screen has this size.
async function buttonsOn(width, height, textSize) {
  await tab.resize(width, height, true);
  await tab.send("Page.setFontSizes", { fontSizes: { standard: textSize } });
  assert.equal(await tab.run(() => getComputedStyle(document.documentElement).fontSize), `${textSize}px`);
  return tab.run(() => [...document.querySelectorAll(".stage button")].map((button) => ({
    name: button.ariaLabel ?? button.textContent,
    ...button.getBoundingClientRect().toJSON(),
  })));
}

async function expectButtonsClear(width, height, textSize) {
  const screen = `at ${width} by ${height}, with text of ${textSize}`;
  const buttons = await buttonsOn(width, height, textSize);
  assert.equal(buttons.length, 7);

  // The map cuts off whatever spills out of it.
  const map = await tab.run(() => document.querySelector(".stage").getBoundingClientRect().toJSON());
  for (const [i, a] of buttons.entries()) {
    assert.ok(a.width >= 36 && a.height >= 36, `"${a.name}" is too small ${screen}`);
    const isOnScreen = a.left >= 0 && a.top >= 0 && a.right <= Math.min(width, map.right)
      && a.bottom <= Math.min(height, map.bottom);
    assert.ok(isOnScreen, `"${a.name}" is off the screen ${screen}`);
    for (const b of buttons.slice(0, i)) {
      const isClear = a.left >= b.right || b.left >= a.right || a.top >= b.bottom || b.top >= a.bottom;
      assert.ok(isClear, `"${a.name}" covers "${b.name}" ${screen}`);
    }
  }

  return buttons;
}

const isSoundOn = () => tab.run(() => document.querySelector("[aria-label=Sound]").ariaPressed === "true");

await tab.visit("/?river=1&length=short");
await until(() => tab.shows(".stage"));
for (const screen of [[320, 568, 16], [568, 320, 16], [375, 667, 24]]) {
  const sound = (await expectButtonsClear(...screen)).find((button) => button.name === "Sound");
  assert.ok(await isSoundOn());
  await tab.tap(sound.x + sound.width / 2, sound.y + sound.height / 2);
  await until(async () => !(await isSoundOn()));
  await tab.clickOn("[aria-label=Sound]");
}

// Phones and tablets, upright and on their sides.
for (const textSize of [12, 16, 20, 24]) {
  for (const short of [320, 344, 360, 375, 390, 412, 430, 480, 600, 768]) {
    const long = Math.round(short * 16 / 9);
    await expectButtonsClear(short, long, textSize);
    await expectButtonsClear(long, short, textSize);
  }
}

await browser.kill();
