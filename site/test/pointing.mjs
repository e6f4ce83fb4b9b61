#!/usr/bin/env node
// Has Chromium say what's under the pointer, at every control and all over every page of every book.
// Nothing that's there to be pressed may lie behind something else, even something that can't be
// seen. A page test can't tell whether the pointer is a hand.
import assert from "node:assert/strict";
import { withSite } from "./support/chromium.mjs";
import { bindByHints, openSize, sizes } from "./support/game.mjs";

// This runs in the page. It skips to where the book comes to rest.
async function settle() {
  await new Promise(resolve => requestAnimationFrame(() => requestAnimationFrame(resolve)));
  for (const animation of document.querySelector(".book")?.getAnimations({ subtree: true }) ?? []) animation.finish();
}

// This runs in the page. It tells of each control that shows, and whether its middle can be pressed.
function pointAtControls() {
  const controls = [...document.querySelectorAll("button:enabled, a, input, summary, .square")];
  return controls.filter(it => it.checkVisibility({ visibilityProperty: true })).map(control => {
    control.scrollIntoView({ block: "center", behavior: "instant" });
    const { x, y, width, height } = control.getBoundingClientRect();
    const isReached = control.contains(document.elementFromPoint(x + width / 2, y + height / 2));
    return { name: control.ariaLabel ?? control.textContent, isReached };
  });
}

// This runs in the page. It tells what the pointer meets on each page that's showing, up to 2 pixels
// from its edges, and then from 2 pixels to either side of those pages.
function pointAtBook() {
  document.querySelector(".book").scrollIntoView({ block: "center", behavior: "instant" });
  const leaves = [...document.querySelectorAll(".leaf")];
  const spread = (from, to) => Array.from({ length: 7 }, (_, at) => from + 2 + ((to - from - 4) * at) / 6);
  function meet(xs, ys) {
    const found = xs.flatMap(x => ys.map(y => document.elementFromPoint(x, y))).map(it => {
      const leaf = leaves.indexOf(it.closest(".leaf")) + 1;
      return `${leaf > 0 ? `leaf ${leaf}` : "no leaf"}, ${getComputedStyle(it).cursor === "pointer" ? "a hand" : "no hand"}`;
    });
    return [...new Set(found)].join(" or ");
  }

  const pages = [...document.querySelectorAll(".book [aria-hidden=false]")].map(it => it.getBoundingClientRect());
  const [{ left, top, bottom }, { right }] = [pages[0], pages.at(-1)];
  const lectern = document.querySelector(".lectern").getBoundingClientRect();
  return {
    pages: pages.map(page => meet(spread(page.left, page.right), spread(page.top, page.bottom))),
    beside: meet([...spread(lectern.left, left), ...spread(right, lectern.right)], spread(top, bottom)),
  };
}

async function checkControls(tab, name) {
  console.log(name);
  await tab.run(settle);
  const controls = await tab.run(pointAtControls);
  assert(controls.length > 0, "there are no controls");
  assert.deepEqual(controls.filter(it => !it.isReached), [], "some controls are covered");
}

async function checkOpenings(tab, name, leafCount) {
  for (let turned = 0; turned <= leafCount; turned++) {
    console.log(`${name}, with ${turned} of its leaves turned`);
    await tab.run(settle);
    const leaves = [turned, turned + 1].filter(leaf => 1 <= leaf && leaf <= leafCount);
    assert.deepEqual(await tab.run(pointAtBook),
      { pages: leaves.map(leaf => `leaf ${leaf}, a hand`), beside: "no leaf, no hand" });
    await tab.run(() => document.querySelector("[aria-label='Next page']").click());
  }
}

async function checkEverySize(openTab, width) {
  const tab = await openTab();
  await tab.resize(width, 800);
  for (const size of sizes) {
    const name = `${size.title}, ${width} wide`;
    await openSize(tab, size);
    await checkControls(tab, `${name}, as dealt`);
    await bindByHints(tab);
    await checkControls(tab, `${name}, bound`);
    await checkOpenings(tab, name, size.leafCount);
  }
}

for (const width of [1280, 390]) await withSite(openTab => checkEverySize(openTab, width));
