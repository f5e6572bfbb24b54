#!/usr/bin/env node
// Hints and parties come while the server is stalled, and if it answers afterward, that changes
// nothing. A page test can't show this, since its workers never have to be fetched.
import assert from "node:assert/strict";
import { setTimeout as sleep } from "node:timers/promises";
import { hint, withSite } from "./support/chromium.mjs";

const firstHint = /Give the Duke the nightcap\. You can win in 4 moves\./;

async function expectWithin(limit, steps) {
  const start = Date.now();
  await steps();
  assert.ok(Date.now() - start <= limit, `it took ${Date.now() - start} ms, and not ${limit} at most`);
}

const whereabouts = async (tab) => (await tab.texts("main h2, .countdown span")).join(": ");

await withSite(async (server, openTab) => {
  async function openAndStall() {
    const tab = await openTab();
    await tab.visit("/");
    server.stall();
    return tab;
  }

  async function recover() {
    assert.ok(server.held.length > 0);
    server.recover();
    await sleep(1500);
  }

  // A hint comes, and the server's late answer doesn't bring another.
  let tab = await openAndStall();
  await expectWithin(3000, async () => {
    await tab.click(hint);
    await tab.expectText(".remarks", firstHint);
  });
  await tab.click(".pocket.hinted");
  await tab.click(".seat.hinted");
  await recover();
  assert.equal(await whereabouts(tab), "The Cloakroom: 1 made, par 4, 1 hint");
  assert.deepEqual(await tab.texts(".hinted"), []);
  await tab.expectText(".remarks", /^You give the Duke your nightcap/);

  // A hint that a move cuts short never counts, however late the server answers.
  tab = await openAndStall();
  await tab.click(hint);
  await tab.pick(1);
  await tab.expectText(".remarks", /The footman is thinking/);
  await tab.choose("D");
  await sleep(2000);
  await recover();
  assert.equal(await whereabouts(tab), "The Cloakroom: 1 made, par 4");
  await tab.dressTheDuke([2, 3]);
  await tab.expectText(".result", /^You took 4 moves and no hints, and par is 4\.$/);
  assert.deepEqual(await tab.texts(".verdict .unaided"), ["Unaided"]);

  // A party comes, and the late answer doesn't begin it again.
  tab = await openAndStall();
  await expectWithin(3000, () => tab.attend("tea", "17"));
  await tab.choose("2");
  await recover();
  assert.equal(await whereabouts(tab), "Tea Party 17: 1 made, par 4");

  // A later choice wins.
  tab = await openAndStall();
  await tab.askFor("tea", "17");
  await tab.expectText(".story", /The guests are arriving/);
  await tab.enter(5);
  await sleep(5000);
  assert.equal(await whereabouts(tab), "The Orangery: 0 made, par 6");
  server.recover();
  await sleep(1500);
  assert.equal(await whereabouts(tab), "The Orangery: 0 made, par 6");
});
