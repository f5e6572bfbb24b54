#!/usr/bin/env node
// A reload keeps the room or party that's showing, and never reorders "Recent", even after Back or
// Forward has brought a page out of the browser's memory. A page test always loads that page afresh.
import assert from "node:assert/strict";
import { withSite } from "./support/chromium.mjs";

async function look(tab) {
  const [place] = await tab.texts("main h2");
  await tab.listParties();
  const recent = await tab.texts(".recent strong");
  await tab.closeList();
  return { place, query: await tab.run(() => location.search), recent };
}

async function expectReloadToChangeNothing(tab) {
  const before = await look(tab);
  await tab.reload();
  assert.deepEqual(await look(tab), before);
}

const steps = {
  room: (tab, number) => tab.enter(number),
  party: (tab, number) => tab.attend("tea", `${number}`),
  link: (tab, number) => tab.visit(`/?party=tea-${number}`),
  plain: (tab, number) => tab.visit(number % 2 ? "/" : "/?party=picnic"),
  back: (tab) => tab.go(-1),
  backTwice: (tab) => tab.go(-2),
  forward: (tab) => tab.go(1),
};

// Takes steps at random, the same ones on every run, and reloads after every few.
async function wander(tab, seed) {
  const below = (limit) => (seed = (seed * 48271) % 2147483647) % limit;
  const taken = [];
  await tab.visit("/");
  for (let reloads = 0; reloads < 12; reloads++) {
    for (let left = 1 + below(4); left > 0; left--) {
      const [name, step] = Object.entries(steps)[below(Object.keys(steps).length)];
      const number = 1 + below(4);
      taken.push(`${name} ${number}`);
      await step(tab, number);
    }

    taken.push("reload");
    await expectReloadToChangeNothing(tab).catch((cause) => {
      throw new Error(`after ${taken.join(", ")}`, { cause });
    });
  }
}

await withSite(async (_server, openTab) => {
  let tab = await openTab();
  await tab.visit("/");
  await tab.enter(5);
  await tab.visit("/?party=tea-17");
  await tab.go(-1);
  assert.deepEqual(await look(tab), { place: "The Orangery", query: "", recent: ["Tea Party 17"] });
  await expectReloadToChangeNothing(tab);
  await tab.go(1);
  await expectReloadToChangeNothing(tab);
  await tab.expectText("main h2", /^Tea Party 17$/);

  tab = await openTab();
  await tab.visit("/?party=tea-17");
  await tab.visit("/?party=tea-18");
  await tab.go(-1);
  const recent = ["Tea Party 18", "Tea Party 17"];
  assert.deepEqual(await look(tab), { place: "Tea Party 17", query: "?party=tea-17", recent });
  await expectReloadToChangeNothing(tab);

  for (const seed of [1, 2, 3, 4]) await wander(await openTab(), seed);
});
