#!/usr/bin/env node
// Checks that each Print button opens the dialog once, with the right thing ready to print, in every
// size. A page test can't count the dialogs.
import assert from "node:assert/strict";
import { a4, withSite } from "./support/chromium.mjs";
import {
  bindByHints, clutterScreen, countNumbersOnBoard, enterNumber, fillStorage, openSize, pressToPrint, remark,
  sizeNamed, sizes,
} from "./support/game.mjs";

// Binds each size in turn, and stops with it open.
async function* everyBook(tab) {
  for (const size of sizes) {
    await openSize(tab, size);
    const clueCount = await countNumbersOnBoard(tab);
    await bindByHints(tab);
    yield { title: size.title, clueCount, pageCount: 2 * size.leafCount };
  }
}

async function checkDialog(tab, { clueCount, pageCount }) {
  // The dialog may close later, when the paper has been printed, or at once.
  assert.deepEqual(await pressToPrint(tab, "Print the puzzle", { closesAtOnce: false }), [clueCount]);
  await tab.print(a4);
  assert.deepEqual(await pressToPrint(tab, "Print the puzzle", { closesAtOnce: true }), [clueCount]);
  assert.equal(await tab.run(() => document.querySelectorAll(".printout .folio").length), pageCount);

  // The booklet doesn't wait for word that the puzzle's dialog has closed.
  assert.deepEqual(await pressToPrint(tab, "Print the puzzle", { closesAtOnce: false }), [clueCount]);
  assert.deepEqual(await pressToPrint(tab, "Print the booklet", { closesAtOnce: true }), [pageCount]);
}

async function checkDuringRefusal(tab, { pageCount }) {
  await enterNumber(tab, "0");
  assert.deepEqual(await pressToPrint(tab, "Print the booklet", { closesAtOnce: true }), [pageCount]);
  assert.match(await remark(tab), /^I have no such sheet/);
}

await withSite(async openTab => {
  const tab = await openTab();
  for await (const book of everyBook(tab)) {
    console.log(book.title);
    await checkDialog(tab, book);
    await checkDuringRefusal(tab, book);
  }

  await fillStorage(tab);
  const full = await openTab();
  await openSize(full, sizeNamed("Sexto")); // This is a step, so it brings the notice.
  for await (const book of everyBook(full)) {
    console.log(`${book.title}, from a cluttered screen`);
    await clutterScreen(full);
    await checkDialog(full, book);
  }
});
