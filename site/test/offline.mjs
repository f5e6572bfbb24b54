#!/usr/bin/env node
// Loads the built site in Chromium, stops its server, and goes on playing. A page test can't show
// this, since its workers never have to be fetched.
import assert from "node:assert/strict";
import { hint, restart, undo, withSite } from "./support/chromium.mjs";

await withSite(async (server, openTab) => {
  const tab = await openTab();
  await tab.visit("/");
  await tab.expectText("h2", /The Cloakroom/);
  server.stop();

  // Every control is used, so that nothing can come to need the server unnoticed.
  await tab.click("[aria-label='How to play']");
  await tab.expectText("dialog h2", /How to play/);
  await tab.click("dialog .primary");
  await tab.click("[aria-label=Sound]");

  await tab.click(hint);
  await tab.expectText(".remarks", /Give the Duke the nightcap\. You can win in 4 moves\./);
  for (const chair of "21212") await tab.choose(chair);
  await tab.click(hint);
  await tab.expectText(".remarks", /It can't be done from here\. Undo 3 moves\./);
  await tab.click(undo);
  await tab.expectText(".countdown", /4 made/);
  await tab.click(restart);

  await tab.dressTheDuke();
  await tab.expectText(".result", /You took 4 moves and no hints/);
  await tab.click(".verdict .primary");
  await tab.expectText("h2", /The Grand Staircase/);
  await tab.listRooms();
  await tab.expectText(".total", /^3 of 36 crowns/);
  await tab.closeList();

  await tab.attend("reception", "42");
  await tab.choose("2");
  await tab.click(restart);
  await tab.expectText(".countdown", /0 made/);
  await tab.click(undo);
  await tab.expectText(".countdown", /1 made/);
  await tab.click(restart);

  for (let left = 5; left > 0; left--) {
    await tab.click(hint);
    await tab.expectText(".remarks", new RegExp(`You can win in ${left} move`));
    if ((await tab.texts(".pocket.hinted")).length > 0) await tab.click(".pocket.hinted");
    await tab.click(".seat.hinted");
  }
  await tab.expectText(".result", /You took 5 moves and 5 hints, and par is 5\./);

  // A page test's clipboard never refuses, so that's tried here.
  await tab.run(() => {
    navigator.clipboard.writeText = () => Promise.reject(new DOMException("", "NotAllowedError"));
    document.execCommand = () => false;
  });
  await tab.click(".tip button");
  await tab.expectText(".answer", /Copy this by hand/);
  assert.deepEqual(await tab.texts(".address"), [`${server.origin}/?party=reception-42`]);

  await tab.click(".verdict .primary");
  await tab.expectParty(/^Reception (?!42$)/);
});
