#!/usr/bin/env node
// Has Chromium print every size of sheet to a PDF, and checks that the two sides would lie back to
// back on one piece of paper, whatever the screen shows, and that a puzzle can be read. A page test
// can't, since it never splits the page into sheets.
import assert from "node:assert/strict";
import { isDeepStrictEqual } from "node:util";
import { a4, letter, withSite } from "./support/chromium.mjs";
import {
  assertNoticeShows, bindByHints, clutterScreen, countNumbersOnBoard, fillStorage, openSize, pressToPrint,
  sizeNamed, sizes,
} from "./support/game.mjs";
import { pagesOf, pointSize } from "./support/pdf.mjs";

// Lengths are in millimeters.
const unprintableEdge = 6.4;
const smallestPanelWidth = 40;
const smallestWordPoints = 9;

// Chromium rounds the margin, the area inside it and the sheet's left edge to whole pixels, which
// are 0.26 wide. That puts the sheet up to 0.5 off center, and flipping the paper doubles it.
const tolerance = 1;

function checkPrintout(printout) {
  checkOutlines(printout);
  if (printout.isPuzzle) {
    checkNumbers(printout);
    checkWords(printout);
  }
}

function checkOutlines({ pages, paper, size: { columns, rows } }) {
  assert.equal(pages.length, 2, `it takes ${pages.length} pages, and not 2`);
  const [front, back] = pages.map(page => {
    assertNear(page.width, paper.width, "the paper's width");
    assertNear(page.height, paper.height, "the paper's height");
    const outline = outlineOn(page);
    for (const edge of ["left", "right", "top", "bottom"]) {
      assert(outline[edge] >= unprintableEdge, `the sheet runs off the ${edge} of the paper`);
    }
    assertNear(outline.height / rows, (outline.width / columns) * (4 / 3), "a panel's height");
    assert(outline.width / columns >= smallestPanelWidth, "the pages are too small to read");
    return outline;
  });

  // Flipping the paper on its long edge swaps left and right.
  assertNear(back.left, front.right, "the back's left margin");
  assertNear(back.right, front.left, "the back's right margin");
  assertNear(back.top, front.top, "the back's top margin");
  assertNear(back.bottom, front.bottom, "the back's bottom margin");
}

// A page number is the only text that's over a third as high as a panel is wide.
function checkNumbers({ pages, size, clueCount }) {
  const numbers = pages.flatMap(page => {
    const panelWidth = outlineOn(page).width / size.columns;
    return page.texts.filter(text => text.size > panelWidth / 3);
  });
  assert.equal(numbers.length, clueCount, `it has ${numbers.length} page numbers, and not ${clueCount}`);
}

function checkWords({ pages }) {
  for (const page of pages) {
    const { top, bottom } = outlineOn(page);
    const words = page.texts.filter(text => text.y < bottom || text.y > page.height - top);
    assert(words.length > 0, "a side has no words");
    for (const { size, color, y } of words) {
      assert(size >= smallestWordPoints * pointSize, `some words are ${(size / pointSize).toFixed(1)} points high`);
      assert.equal(color, "0 0 0", "some words aren't black");
      assert(y >= unprintableEdge && y + size <= page.height - unprintableEdge, "some words run off the paper");
    }
  }
}

// The line to cut round is the widest rectangle that's stroked. This gives its size and margins.
function outlineOn({ boxes }) {
  assert(boxes.length > 0, "a page has no outline to cut round");
  return boxes.reduce((a, b) => (b.width > a.width ? b : a));
}

function assertNear(found, wanted, what) {
  assert(Math.abs(found - wanted) <= tolerance, `${what} is ${found.toFixed(1)}, and not ${wanted.toFixed(1)}`);
}

// Plays every size from new to bound, and stops wherever the page is ready to print something.
async function* everyJob(tab) {
  for (const size of sizes) {
    await openSize(tab, size);
    const clueCount = await countNumbersOnBoard(tab);
    const job = (what, paper, { isPuzzle }) =>
      ({ name: `${size.title}, as ${what}, on ${paper.name}`, size, paper, isPuzzle, clueCount });
    for (const paper of [a4, letter]) yield job("a puzzle", paper, { isPuzzle: true });

    await bindByHints(tab);
    for (const paper of [a4, letter]) {
      await pressToPrint(tab, "Print the puzzle", { closesAtOnce: false });
      yield job("a bound sheet's puzzle", paper, { isPuzzle: true });

      // Printing that has closed the dialog, so the page is back to its booklet.
      yield job("a book", paper, { isPuzzle: false });
    }
  }
}

async function print(tab, job) {
  return { ...job, pages: pagesOf(await tab.print(job.paper)) };
}

async function printFromPlainScreen(tab) {
  const printouts = [];
  for await (const job of everyJob(tab)) printouts.push(await print(tab, job));
  return printouts;
}

async function checkFromClutteredScreen(tab, plainPrintouts) {
  await openSize(tab, sizeNamed("Sexto")); // This is a step, so it brings the notice.
  for await (const job of everyJob(tab)) {
    console.log(`${job.name}, from a cluttered screen`);
    await clutterScreen(tab);
    const { pages } = await print(tab, job);
    const plain = plainPrintouts.find(it => it.name === job.name);
    assert(isDeepStrictEqual(pages, plain.pages), "what's on the screen changed the paper");
  }
}

async function checkWithNotice(tab) {
  for (const size of ["Sextodecimo", "Quarto", "Sexto"].map(sizeNamed)) {
    console.log(`${size.title}, with a page that couldn't be saved, on Letter`);
    await openSize(tab, size);
    await tab.run(() => document.querySelector("[aria-label='Write 1']").click());
    await assertNoticeShows(tab);
    checkOutlines(await print(tab, { size, paper: letter }));
    await pressToPrint(tab, "Print the puzzle", { closesAtOnce: false });
    checkOutlines(await print(tab, { size, paper: letter }));
  }
}

await withSite(async openTab => {
  const tab = await openTab();
  const printouts = await printFromPlainScreen(tab);
  for (const printout of printouts) {
    console.log(printout.name);
    checkPrintout(printout);
  }

  await fillStorage(tab);
  await checkFromClutteredScreen(await openTab(), printouts);
  await checkWithNotice(await openTab());
});
