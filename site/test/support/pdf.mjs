// Reading a PDF, as far as is needed for those that Chromium writes. Lengths are in millimeters.
import { inflateSync } from "node:zlib";

export const pointSize = 25.4 / 72;

// Each page's size, its drawing as the PDF has it, and the boxes and texts in that.
export function pagesOf(pdf) {
  const text = pdf.toString("latin1");
  const pages = text.matchAll(/\/Type \/Page\b[^]*?\/MediaBox \[0 0 (\S+) (\S+)\][^]*?\/Contents (\d+) 0 R/g);
  return [...pages].map(([, width, height, id]) => {
    const head = new RegExp(`\\n${id} 0 obj[^]*?/Length (\\d+)[^]*?stream\\n`).exec(text);
    const start = head.index + head[0].length;
    const stream = pdf.subarray(start, start + Number(head[1]));
    const drawing = stream.length === 0 ? "" : inflateSync(stream).toString("latin1");
    const page = { width: width * pointSize, height: height * pointSize, drawing };
    return { ...page, ...marksOn(page) };
  });
}

// The rectangles that are stroked, and the runs of text.
function marksOn(page) {
  const saved = [], boxes = [], texts = [];
  let matrix = [1, 0, 0, 1, 0, 0], color = "0 0 0", size = 0;
  const lines = page.drawing.split("\n");
  for (const [at, line] of lines.entries()) {
    const words = line.split(" "), operator = words.pop(), numbers = words.map(Number);
    if (operator === "q") saved.push([matrix, color]);
    if (operator === "Q") [matrix, color] = saved.pop();
    if (operator === "cm") matrix = multiplied(numbers, matrix);
    if (operator === "re" && lines[at + 1] === "S") boxes.push(boxOn(page, matrix, numbers));
    if (operator === "rg") color = words.slice(-3).join(" ");
    if (operator === "Tf") size = numbers[1] * Math.abs(matrix[3]) * pointSize;
    if (operator === "Tm") texts.push({ size, color, y: moved(matrix, numbers[4], numbers[5])[1] * pointSize });
  }

  return { boxes, texts };
}

function multiplied([a, b, c, d, e, f], by) {
  const linear = [...by.slice(0, 4), 0, 0];
  return [...moved(linear, a, b), ...moved(linear, c, d), ...moved(by, e, f)];
}

function moved([a, b, c, d, e, f], x, y) {
  return [a * x + c * y + e, b * x + d * y + f];
}

// A PDF's y runs up from the bottom of the page.
function boxOn(page, matrix, [x, y, width, height]) {
  const corners = [moved(matrix, x, y), moved(matrix, x + width, y + height)];
  const [[left, right], [bottom, top]] =
    [0, 1].map(axis => corners.map(corner => corner[axis] * pointSize).sort((a, b) => a - b));
  return { left, right: page.width - right, top: page.height - top, bottom, width: right - left, height: top - bottom };
}
