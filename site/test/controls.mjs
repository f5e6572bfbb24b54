#!/usr/bin/env node
// On every screen, each enabled control answers anywhere on its face, and nothing scrolls sideways.
// A page test's `click` can't show this, since it looks for a part of the control that's uncovered.
import assert from "node:assert/strict";
import { withSite } from "./support/chromium.mjs";
import { screens } from "./support/screens.mjs";

const devices = [
  { width: 1280, height: 800, isTouch: false, isPressed: true },
  { width: 1280, height: 600, isTouch: false },
  { width: 800, height: 600, isTouch: false },
  { width: 820, height: 1100, isTouch: true },
  { width: 390, height: 800, isTouch: true },
  { width: 320, height: 568, isTouch: true },
  { width: 667, height: 375, isTouch: true },
];

// The next four run in the page.
function findControls() {
  const reach = document.querySelector("dialog[open]") ?? document;
  const all = reach.querySelectorAll("button, input, select, summary, a[href], [role=button]");
  window.controls = [...all].filter((it) => !it.disabled && it.checkVisibility());
  return controls.map((it) => (it.ariaLabel ?? it.closest("label")?.firstChild.textContent ?? it.textContent).trim());
}

// Scrolls to a control, and gives the middles of its edges and what covers any part of its face.
// Its rounded corners aren't part of that, and nor is what a toast hides from view.
function survey(index) {
  const face = controls[index].querySelector(".target") ?? controls[index];
  face.scrollIntoView({ block: "center", behavior: "instant" });
  const { left, right, top, bottom, width, height } = face.getBoundingClientRect();
  const corner = face.rx ? (face.rx.baseVal.value * width) / face.width.baseVal.value : 12;
  const isToast = (x, y) => document.elementFromPoint(x, y)?.closest(".toast") && !face.closest(".toast");
  const covers = new Set();
  for (let across = 0; across <= 8; across++) {
    for (let down = 0; down <= 8; down++) {
      const [x, y] = [left + 1 + ((width - 2) * across) / 8, top + 1 + ((height - 2) * down) / 8];
      if (Math.min(x - left, right - x) < corner && Math.min(y - top, bottom - y) < corner) continue;
      const hit = document.elementFromPoint(x, y);
      if (controls[index].contains(hit) || isToast(x, y)) continue;
      covers.add(hit ? `${hit.localName}.${hit.classList}` : "the window's edge");
    }
  }

  const [x, y] = [left + width / 2, top + height / 2];
  const edges = { left: [left + 1, y], right: [right - 1, y], top: [x, top + 1], bottom: [x, bottom - 1] };
  return { covers: [...covers], edges: Object.entries(edges).filter(([, point]) => !isToast(...point)) };
}

// While there are `clicks`, each is noted there and kept from the page, so the screen stays put.
function interceptClicks() {
  const intercept = (event) => {
    if (!window.clicks) return;
    if (event.type === "click") clicks.push(controls.findIndex((it) => it.contains(event.target)));
    event.preventDefault();
    event.stopImmediatePropagation();
  };

  if (!("clicks" in window)) for (const type of ["mousedown", "click"]) addEventListener(type, intercept, true);
  window.clicks = [];
}

function findSidewaysScrolling() {
  const scrolls = (it) => it === document.documentElement || /auto|scroll/.test(getComputedStyle(it).overflowX);
  return [...document.querySelectorAll("*")]
    .filter((it) => scrolls(it) && it.scrollWidth > it.clientWidth)
    .map((it) => `${it.localName}.${it.classList} scrolls sideways`);
}

async function useMouse(tab, type, [x, y]) {
  const button = type === "mouseMoved" ? {} : { button: "left", clickCount: 1 };
  await tab.send("Input.dispatchMouseEvent", { type, x, y, ...button });
  await tab.settle();
}

// A real press also shows up a control that moves or shrinks from under the pointer.
async function press(tab, point) {
  await tab.run(interceptClicks);
  for (const type of ["mouseMoved", "mousePressed", "mouseReleased"]) await useMouse(tab, type, point);
  return await tab.run(() => {
    const [clicked] = clicks;
    window.clicks = null;
    return clicked;
  });
}

async function findFaults(tab, isPressed) {
  await tab.settle();
  const faults = await tab.run(findSidewaysScrolling);
  const names = await tab.run(findControls);
  assert.ok(names.length > 0);
  for (const [index, name] of names.entries()) {
    if (isPressed) await useMouse(tab, "mouseMoved", [0, 0]);
    const { covers, edges } = await tab.run(survey, index);
    faults.push(...covers.map((cover) => `"${name}" is under ${cover}`));
    for (const [edge, point] of isPressed ? edges : []) {
      if ((await press(tab, point)) !== index) faults.push(`"${name}" misses a click at its ${edge}`);
    }
  }

  return faults;
}

await withSite(async (_server, openTab) => {
  const faults = [];
  for (const { width, height, isTouch, isPressed } of devices) {
    const tab = await openTab();
    await tab.resize(width, height, isTouch);
    for await (const screen of screens(tab)) {
      for (const fault of await findFaults(tab, isPressed)) faults.push(`${width} by ${height}, ${screen}: ${fault}`);
    }
  }

  assert.ok(faults.length === 0, faults.join("\n"));
});
