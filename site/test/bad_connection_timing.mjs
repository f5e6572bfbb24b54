#!/usr/bin/env node
// Whatever the connection does once the page has loaded, and whatever was asked for before that,
// each hint and party comes at most two seconds later than it would offline.
import assert from "node:assert/strict";
import { setTimeout as sleep } from "node:timers/promises";
import { hint, withSite } from "./support/chromium.mjs";

const script = { "content-type": "text/javascript" };
const offline = (response) => response.destroy();

const faults = {
  "never answers": () => {},
  "stops halfway": (response) => response.writeHead(200, script).write("// It begins well.\n"),
  "trickles for ever": (response) => {
    response.writeHead(200, script);
    const drip = setInterval(() => response.write(" "), 100);
    response.on("close", () => clearInterval(drip));
  },
  "refuses late": (response) => setTimeout(() => response.writeHead(503).end(), 4000).unref(),
};

async function askForHint(tab) {
  await tab.click(hint);
  await tab.expectText(".remarks", /You can win in/);
}

// These leave the page with no worker, with one that's idle, and with one that was ended at work.
const pasts = {
  "at first": async () => {},
  "after a hint": async (tab) => {
    await askForHint(tab);
    await tab.choose("2");
  },
  "after a Ball was given up": async (tab) => {
    await tab.askFor("ball", "732245");
    await sleep(300);
    await tab.enter(2);
  },
};

const requests = {
  "a hint": askForHint,
  "a party": (tab) => tab.attend("tea", "17"),
  "a party while the footman thinks": async (tab) => {
    await tab.click(hint);
    await tab.attend("reception", "42");
  },
};

await withSite(async (server, openTab) => {
  // How long each of the requests takes, one after another.
  async function timeRequests(past, fault) {
    server.recover();
    const tab = await openTab();
    await tab.visit("/");
    await past(tab);
    server.misbehave(fault);
    const times = {};
    for (const [name, request] of Object.entries(requests)) {
      const start = Date.now();
      times[name] = await request(tab).then(() => Date.now() - start, () => Infinity);
    }

    await tab.send("Page.close");
    return times;
  }

  for (const [when, past] of Object.entries(pasts)) {
    const usual = await timeRequests(past, offline);
    for (const [what, fault] of Object.entries(faults)) {
      for (const [name, time] of Object.entries(await timeRequests(past, fault))) {
        assert.ok(time - usual[name] <= 2000, `${when}, if the server ${what}, ${name} takes ${time} ms`);
      }
    }
  }

  // With a good connection, even the slowest party is made without pausing the page.
  server.recover();
  const tab = await openTab();
  await tab.visit("/");
  await askForHint(tab);
  await tab.run(() => {
    window.pauses = [];
    new PerformanceObserver((list) => pauses.push(...list.getEntries())).observe({ type: "longtask" });
  });
  const start = Date.now();
  await tab.attend("ball", "732245");
  const time = Date.now() - start;
  await sleep(100);
  assert.ok((await tab.run(() => Math.max(0, ...pauses.map((it) => it.duration)))) < time / 4);
});
