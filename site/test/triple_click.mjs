#!/usr/bin/env node
// Checks that a triple click on Hint or Show me is one press. A page test can only double click.
import assert from "node:assert/strict";
import { setTimeout as sleep } from "node:timers/promises";
import { withSite } from "./support/chromium.mjs";
import { enterNumber, openSize, remark, sizeNamed } from "./support/game.mjs";

// The button may move as the spellbook's words change, so each click finds it again.
async function tripleClickHintButton(tab) {
  for (const clickCount of [1, 2, 3]) {
    const middle = await tab.run(() => {
      const { x, y, width, height } = document.querySelector(".bubble button").getBoundingClientRect();
      return { x: x + width / 2, y: y + height / 2 };
    });
    await tab.click(middle, clickCount);
  }
}

const buttonAndFrontG = tab => tab.run(() =>
  [".bubble button", "#panel-front-G .page"].map(it => document.querySelector(it)?.textContent ?? ""));

await withSite(async openTab => {
  const tab = await openTab();
  await tab.resize(1280, 800);
  await openSize(tab, sizeNamed("Octavo"));
  await enterNumber(tab, "3");

  await tripleClickHintButton(tab);
  assert.match(await remark(tab), /^Front G meets page 3 back to back/);
  assert.deepEqual(await buttonAndFrontG(tab), ["Show me", ""]);

  await sleep(1000);
  await tripleClickHintButton(tab);
  assert.match(await remark(tab), /^Still 13 pages missing/);
  assert.deepEqual(await buttonAndFrontG(tab), ["Hint", "4"]);
});
