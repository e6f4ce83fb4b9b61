#!/usr/bin/env node
// Has Chromium print every size of sheet to a PDF, and checks that the two sides would lie back to
// back on one piece of paper, whatever the screen shows, and that a puzzle can be read. A page test
// can't, since it never splits the page into sheets.
import assert from "node:assert/strict";
import { inflateSync } from "node:zlib";
import { pressUntil, withSite } from "./support/chromium.mjs";

// Lengths are in millimeters, and a format is its columns and rows.
const papers = { A4: [210, 297], Letter: [215.9, 279.4] };
const formats = { Quarto: [2, 2], Sexto: [2, 3], Octavo: [4, 2], Duodecimo: [4, 3], Sextodecimo: [4, 4] };
const unprintableEdge = 6.4;
const smallestPanelWidth = 40;
const smallestWordPoints = 9;

// Chromium rounds the margin, the area inside it and the sheet's left edge to whole pixels, which
// are 0.26 wide. That puts the sheet up to 0.5 off center, and flipping the paper doubles it.
const tolerance = 1;

function checkPrintout(pdf, [paperWidth, paperHeight], [columns, rows]) {
  const pages = pagesOf(pdf);
  assert.equal(pages.length, 2, `it takes ${pages.length} pages, and not 2`);
  const [front, back] = pages.map(page => {
    assertNear(page.width, paperWidth, "the paper's width");
    assertNear(page.height, paperHeight, "the paper's height");
    const outline = outlineOn(page);
    for (const edge of ["left", "right", "top", "bottom"]) {
      assert(outline[edge] >= unprintableEdge, `the sheet runs off the ${edge} of the paper`);
    }
    assertNear(outline.height / rows, (outline.width / columns) * (4 / 3), "a panel's height");
    assert(outline.width / columns >= smallestPanelWidth, "the pages are too small to read");
    return outline;
  });

  // Flipping the paper on its long edge swaps left and right.
  assertNear(back.left, front.right, "the back's left margin");
  assertNear(back.right, front.left, "the back's right margin");
  assertNear(back.top, front.top, "the back's top margin");
  assertNear(back.bottom, front.bottom, "the back's bottom margin");
}

// A page number is the only text that's over a third as high as a panel is wide.
function checkPuzzle(pdf, [columns], numberCount) {
  const numbers = pagesOf(pdf).flatMap(page => {
    const panelWidth = outlineOn(page).width / columns;
    return marksOn(page).texts.filter(text => text.size > panelWidth / 3);
  });
  assert.equal(numbers.length, numberCount, `it has ${numbers.length} page numbers, and not ${numberCount}`);
}

function checkWords(pdf) {
  for (const page of pagesOf(pdf)) {
    const { top, bottom } = outlineOn(page);
    const words = marksOn(page).texts.filter(text => text.y < bottom || text.y > page.height - top);
    assert(words.length > 0, "a side has no words");
    for (const { size, color, y } of words) {
      assert(size >= smallestWordPoints * pointSize, `some words are ${(size / pointSize).toFixed(1)} points high`);
      assert.equal(color, "0 0 0", "some words aren't black");
      assert(y >= unprintableEdge && y + size <= page.height - unprintableEdge, "some words run off the paper");
    }
  }
}

function assertNear(found, wanted, what) {
  assert(Math.abs(found - wanted) <= tolerance, `${what} is ${found.toFixed(1)}, and not ${wanted.toFixed(1)}`);
}

// Reading a PDF, as far as is needed for those that Chromium writes.

const pointSize = 25.4 / 72;

function pagesOf(pdf) {
  const text = pdf.toString("latin1");
  const pages = text.matchAll(/\/Type \/Page\b[^]*?\/MediaBox \[0 0 (\S+) (\S+)\][^]*?\/Contents (\d+) 0 R/g);
  return [...pages].map(([, width, height, id]) => {
    const head = new RegExp(`\\n${id} 0 obj[^]*?/Length (\\d+)[^]*?stream\\n`).exec(text);
    const start = head.index + head[0].length;
    const stream = pdf.subarray(start, start + Number(head[1]));
    const drawing = stream.length === 0 ? "" : inflateSync(stream).toString("latin1");
    return { width: width * pointSize, height: height * pointSize, drawing };
  });
}

// The line to cut round is the widest rectangle that's stroked. This gives its size and margins.
function outlineOn(page) {
  const { boxes } = marksOn(page);
  assert(boxes.length > 0, "a page has no outline to cut round");
  return boxes.reduce((a, b) => (b.width > a.width ? b : a));
}

// The rectangles that are stroked, and the runs of text.
function marksOn(page) {
  const saved = [], boxes = [], texts = [];
  let matrix = [1, 0, 0, 1, 0, 0], color = "0 0 0", size = 0;
  const lines = page.drawing.split("\n");
  for (const [at, line] of lines.entries()) {
    const words = line.split(" "), operator = words.pop(), numbers = words.map(Number);
    if (operator === "q") saved.push([matrix, color]);
    if (operator === "Q") [matrix, color] = saved.pop();
    if (operator === "cm") matrix = multiplied(numbers, matrix);
    if (operator === "re" && lines[at + 1] === "S") boxes.push(boxOn(page, matrix, numbers));
    if (operator === "rg") color = words.slice(-3).join(" ");
    if (operator === "Tf") size = numbers[1] * Math.abs(matrix[3]) * pointSize;
    if (operator === "Tm") texts.push({ size, color, y: moved(matrix, numbers[4], numbers[5])[1] * pointSize });
  }

  return { boxes, texts };
}

function multiplied([a, b, c, d, e, f], by) {
  const linear = [...by.slice(0, 4), 0, 0];
  return [...moved(linear, a, b), ...moved(linear, c, d), ...moved(by, e, f)];
}

function moved([a, b, c, d, e, f], x, y) {
  return [a * x + c * y + e, b * x + d * y + f];
}

// A PDF's y runs up from the bottom of the page.
function boxOn(page, matrix, [x, y, width, height]) {
  const corners = [moved(matrix, x, y), moved(matrix, x + width, y + height)];
  const [[left, right], [bottom, top]] =
    [0, 1].map(axis => corners.map(corner => corner[axis] * pointSize).sort((a, b) => a - b));
  return { left, right: page.width - right, top: page.height - top, bottom, width: right - left, height: top - bottom };
}

// Driving the page.

// This runs in the page. It presses a button, and tells how many page numbers there were to print each
// time that the dialog opened. A computer's dialog has closed by the time that `print` returns.
async function pressToPrint(label, { closesAtOnce }) {
  const opened = [];
  window.print = () => {
    opened.push(document.querySelectorAll(".printout :is(.page, .folio)").length);
    if (closesAtOnce) dispatchEvent(new Event("afterprint"));
  };
  [...document.querySelectorAll("button")].find(it => it.textContent === label).click();
  await new Promise(resolve => setTimeout(resolve, 50));
  return opened;
}

// This runs in the page. It wipes the save, and leaves no room for another.
function fillStorage() {
  localStorage.clear();
  for (let size = 2 ** 20, key = 0; size >= 1; key++) {
    try {
      localStorage.setItem(key, "x".repeat(size));
    } catch {
      size /= 2;
    }
  }
}

// This runs in the page.
function isNoticeShowing() {
  return [...document.querySelectorAll("[role=alert]")].some(it => it.textContent.includes("couldn't be saved"));
}

async function checkWithNotice(tab) {
  for (const title of ["Sextodecimo", "Quarto", "Sexto"]) {
    console.log(`${title}, with a page that couldn't be saved, on Letter`);
    await tab.run(pressUntil, [title], `${title} no.`);
    await tab.run(() => document.querySelector("[aria-label='Write 1']").click());
    assert(await tab.run(isNoticeShowing), "the notice isn't showing");
    checkPrintout(await tab.print(papers.Letter), papers.Letter, formats[title]);
    await tab.run(pressToPrint, "Print the puzzle", { closesAtOnce: false });
    checkPrintout(await tab.print(papers.Letter), papers.Letter, formats[title]);
  }
}

// Puts all that can be there on a phone's screen: the notice, the list of keys and any list of sheets.
// A bound book is opened a leaf further each time.
async function clutterScreen(tab) {
  await tab.resize(390, 800);
  await tab.run(async () => {
    document.querySelector("#lore details").open = true;
    document.querySelector("[aria-label='Next page']")?.click();
    const list = [...document.querySelectorAll("button")].find(it => it.textContent === "Your sheets");
    if (list.ariaExpanded !== "true") list.click();
    await new Promise(resolve => setTimeout(resolve, 20));
    if (!list.disabled && list.ariaExpanded !== "true") throw new Error("the list didn't open");
  });
  assert(await tab.run(isNoticeShowing), "the notice isn't showing");
}

// Returns what's drawn on the pages of each printout.
async function checkEverySize(tab, { isCluttered }) {
  const drawn = new Map();
  for (const [title, shape] of Object.entries(formats)) {
    async function printAs(stage, paperName) {
      const name = `${title}, as ${stage}, on ${paperName}`;
      console.log(isCluttered ? `${name}, from a cluttered screen` : name);
      if (isCluttered) await clutterScreen(tab);
      const pdf = await tab.print(papers[paperName]);
      checkPrintout(pdf, papers[paperName], shape);
      drawn.set(name, pagesOf(pdf).map(page => page.drawing).join());
      return pdf;
    }

    await tab.run(pressUntil, [title], `${title} no.`);
    const clueCount = await tab.run(() => document.querySelectorAll(".board .page").length);
    for (const name of Object.keys(papers)) {
      const pdf = await printAs("a puzzle", name);
      checkPuzzle(pdf, shape, clueCount);
      checkWords(pdf);
    }

    await tab.run(pressUntil, ["Hint", "Show me"], "Your book");
    for (const name of Object.keys(papers)) {
      assert.deepEqual(await tab.run(pressToPrint, "Print the puzzle", { closesAtOnce: false }), [clueCount]);
      const pdf = await printAs("a bound sheet's puzzle", name);
      checkPuzzle(pdf, shape, clueCount);
      checkWords(pdf);
      await printAs("a book", name);
    }

    const pageCount = 2 * shape[0] * shape[1];
    assert.deepEqual(await tab.run(pressToPrint, "Print the puzzle", { closesAtOnce: true }), [clueCount]);
    assert.equal(await tab.run(() => document.querySelectorAll(".printout .folio").length), pageCount);
    await tab.run(pressToPrint, "Print the puzzle", { closesAtOnce: false });
    assert.deepEqual(await tab.run(pressToPrint, "Print the booklet", { closesAtOnce: true }), [pageCount]);
  }

  return drawn;
}

await withSite(async openTab => {
  const tab = await openTab();
  const plain = await checkEverySize(tab, { isCluttered: false });
  await tab.run(fillStorage);

  // Nothing can be saved from here on, so each new tab begins afresh, and its first step brings the notice.
  const full = await openTab();
  await full.run(pressUntil, ["Sexto"], "Sexto no.");
  for (const [name, drawing] of await checkEverySize(full, { isCluttered: true })) {
    assert(drawing === plain.get(name), `${name}: what's on the screen changed the paper`);
  }

  await checkWithNotice(await openTab());
});
