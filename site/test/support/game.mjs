// What the scripts in test/ do on the page.
import assert from "node:assert/strict";

export const sizes = [
  { title: "Quarto", columns: 2, rows: 2 },
  { title: "Sexto", columns: 2, rows: 3 },
  { title: "Octavo", columns: 4, rows: 2 },
  { title: "Duodecimo", columns: 4, rows: 3 },
  { title: "Sextodecimo", columns: 4, rows: 4 },
].map(size => ({ ...size, leafCount: size.columns * size.rows }));

export const sizeNamed = title => sizes.find(size => size.title === title);

export const openSize = (tab, { title }) => tab.run(pressUntil, [title], `${title} no.`);
export const bindByHints = tab => tab.run(pressUntil, ["Hint", "Show me"], "Your book");

export const remark = tab => tab.run(() => document.querySelector("#remark").textContent);

export function enterNumber(tab, entered) {
  return tab.run(async entered => {
    const field = document.querySelector(".number-field input");
    field.value = entered;
    field.dispatchEvent(new Event("input", { bubbles: true }));
    field.form.requestSubmit();
    await new Promise(resolve => setTimeout(resolve, 20));
  }, entered);
}

// On a new sheet, these are its printed numbers.
export const countNumbersOnBoard = tab => tab.run(() => document.querySelectorAll(".board .page").length);

// This runs in the page. It presses the button that has a label until a heading shows.
async function pressUntil(labels, heading) {
  const find = (selector, test) => [...document.querySelectorAll(selector)].find(it => test(it.textContent));
  for (let tries = 0; tries < 2000; tries++) {
    if (find("h2", text => text.startsWith(heading))) return;
    find("button, [role=tab] span", text => labels.includes(text))?.click();
    await new Promise(resolve => setTimeout(resolve, 10));
  }

  throw new Error(`"${heading}" never showed`);
}

// Presses a button, and tells how many page numbers there were to print each time that the dialog
// opened. A computer's dialog has closed by the time that `print` returns.
export function pressToPrint(tab, label, { closesAtOnce }) {
  return tab.run(async (label, closesAtOnce) => {
    const opened = [];
    window.print = () => {
      opened.push(document.querySelectorAll(".printout :is(.page, .folio)").length);
      if (closesAtOnce) dispatchEvent(new Event("afterprint"));
    };
    [...document.querySelectorAll("button")].find(it => it.textContent === label).click();
    await new Promise(resolve => setTimeout(resolve, 50));
    return opened;
  }, label, closesAtOnce);
}

// Wipes the save, and leaves no room for another. Each new tab then begins afresh, and its first
// step brings the notice about saving.
export function fillStorage(tab) {
  return tab.run(() => {
    localStorage.clear();
    for (let size = 2 ** 20, key = 0; size >= 1; key++) {
      try {
        localStorage.setItem(key, "x".repeat(size));
      } catch {
        size /= 2;
      }
    }
  });
}

export async function assertNoticeShows(tab) {
  const alerts = await tab.run(() => [...document.querySelectorAll("[role=alert]")].map(it => it.textContent));
  assert(alerts.some(text => text.includes("couldn't be saved")), "the notice isn't showing");
}

// Puts all that can be there on a phone's screen: the notice, the list of keys and any list of sheets.
// A bound book is opened a leaf further each time.
export async function clutterScreen(tab) {
  await tab.resize(390, 800);
  await tab.run(async () => {
    document.querySelector("#lore details").open = true;
    document.querySelector("[aria-label='Next page']")?.click();
    const list = [...document.querySelectorAll("button")].find(it => it.textContent === "Your sheets");
    if (list.ariaExpanded !== "true") list.click();
    await new Promise(resolve => setTimeout(resolve, 20));
    if (!list.disabled && list.ariaExpanded !== "true") throw new Error("the list didn't open");
  });
  await assertNoticeShows(tab);
}
