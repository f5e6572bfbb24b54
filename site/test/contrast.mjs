#!/usr/bin/env node
// With forced colors, dark or light, every word on every screen can be read, and the marks in the
// bag can be seen. A page test can't force colors.
import assert from "node:assert/strict";
import { hint, withSite } from "./support/chromium.mjs";
import { screens } from "./support/screens.mjs";

// Runs in the page, and gives the colors of the pixels in each box of a picture.
async function readPixels(png, boxes) {
  const picture = await createImageBitmap(new Blob([Uint8Array.from(atob(png), (it) => it.charCodeAt(0))]));
  const pen = new OffscreenCanvas(picture.width, picture.height).getContext("2d", { willReadFrequently: true });
  pen.drawImage(picture, 0, 0);
  return boxes.map(({ x, y, width, height }) => {
    const { data } = pen.getImageData(x, y, width, height);
    return Array.from({ length: data.length / 4 }, (_, i) => (data[4 * i] << 16) | (data[4 * i + 1] << 8) | data[4 * i + 2]);
  });
}

async function photograph(tab, boxes) {
  await tab.settle();
  return await tab.run(readPixels, (await tab.send("Page.captureScreenshot")).data, boxes);
}

function commonest(pixels) {
  return [...Map.groupBy(pixels, (it) => it)].sort((a, b) => b[1].length - a[1].length)[0][0];
}

// The ratio that WCAG defines.
function contrast(...colors) {
  const linear = (byte) => (byte <= 10 ? byte / 3294.6 : ((byte / 255 + 0.055) / 1.055) ** 2.4);
  const [a, b] = colors.map((it) => 0.2126 * linear(it >> 16) + 0.7152 * linear((it >> 8) & 255) + 0.0722 * linear(it & 255));
  return (Math.max(a, b) + 0.05) / (Math.min(a, b) + 0.05);
}

// Runs in the page, and gives the box and the color of each of the words and icons in view.
function findWords() {
  const pen = new OffscreenCanvas(1, 1).getContext("2d", { willReadFrequently: true });
  const found = [];
  const add = (words, element, box) => {
    const top = document.elementFromPoint(box.x + box.width / 2, box.y + box.height / 2);
    const isHidden = !top || top.closest(".toast") !== element.closest(".toast") || !element.checkVisibility();
    if (isHidden || box.width < 2 || element.closest(":disabled, .sr-only")) return;
    pen.fillStyle = getComputedStyle(element)[element.localName === "text" ? "fill" : "color"];
    pen.fillRect(0, 0, 1, 1);
    const [red, green, blue] = pen.getImageData(0, 0, 1, 1).data;
    found.push({ words, box: box.toJSON(), ink: (red << 16) | (green << 8) | blue });
  };

  for (const element of (document.querySelector("dialog[open]") ?? document.body).querySelectorAll("*")) {
    if (element.matches(".glyph")) add(`the icon of ${element.parentElement.ariaLabel}`, element, element.getBoundingClientRect());
    for (const node of element.childNodes) {
      if (node.nodeType !== Node.TEXT_NODE || !node.data.trim()) continue;
      const range = new Range();
      range.selectNode(node);
      for (const box of range.getClientRects()) add(node.data, element, box);
    }
  }

  return found;
}

async function findFaintWords(tab) {
  await tab.settle();
  const found = await tab.run(findWords);
  assert.ok(found.length >= 6);
  const pictures = await photograph(tab, found.map((it) => it.box));
  return found.flatMap(({ words, ink }, i) => {
    const ratio = contrast(ink, commonest(pictures[i]));
    return ratio < 4.5 ? [`"${words}" has a contrast of ${ratio.toFixed(1)}`] : [];
  });
}

// Which garments a step changes plainly: a tenth of the pixels in and around one, by 3 to 1.
async function findChangedGarments(tab, step) {
  const boxes = await tab.run(() =>
    [...document.querySelectorAll(".pocket")].map((it) => {
      const { x, y, width, height } = it.getBoundingClientRect();
      return { x: x - 3, y: y - 3, width: width + 6, height: height + 6 };
    }),
  );
  const before = await photograph(tab, boxes);
  await step();
  const after = await photograph(tab, boxes);
  const changes = (i) => before[i].filter((color, at) => contrast(color, after[i][at]) >= 3).length;
  return (await tab.texts(".pocket")).filter((_, i) => changes(i) >= before[i].length / 10).join();
}

await withSite(async (_server, openTab) => {
  const faults = [];
  for (const scheme of ["dark", "light"]) {
    const tab = await openTab();
    await tab.resize(1280, 900);
    await tab.forceColors(scheme);
    await tab.visit("/");
    const hinted = await findChangedGarments(tab, async () => {
      await tab.click(hint);
      await tab.expectText(".remarks", /Give the Duke the nightcap/);
    });
    if (hinted !== "Nightcap") faults.push(`${scheme}: a hint marks [${hinted}]`);
    const picked = await findChangedGarments(tab, () => tab.pick(3));
    if (picked !== "Slippers") faults.push(`${scheme}: picking the slippers marks [${picked}]`);

    for await (const screen of screens(tab)) {
      for (const fault of await findFaintWords(tab)) faults.push(`${scheme}, ${screen}: ${fault}`);
    }
  }

  assert.ok(faults.length === 0, faults.join("\n"));
});
