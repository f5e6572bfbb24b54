#!/usr/bin/env node
// Loads the built site in Chromium, stops its server, and goes on playing. A page test can't show
// this, since its workers never have to be fetched.
import assert from "node:assert/strict";
import { spawn } from "node:child_process";
import { once } from "node:events";
import { mkdtempSync, readFileSync, rmSync } from "node:fs";
import { createServer } from "node:http";
import { tmpdir } from "node:os";
import { extname, join } from "node:path";
import { setTimeout as sleep } from "node:timers/promises";

const types = { ".html": "text/html", ".js": "text/javascript", ".css": "text/css" };
const server = createServer((request, response) => {
  const file = join(process.env.SITE, request.url === "/" ? "index.html" : request.url);
  response.setHeader("content-type", types[extname(file)] ?? "image/svg+xml");
  try {
    response.end(readFileSync(file));
  } catch {
    response.writeHead(404).end();
  }
});
await once(server.listen(0, "127.0.0.1"), "listening");

const profile = mkdtempSync(join(tmpdir(), "pajamas-"));
const chromium = spawn(
  process.env.CHROME_PATH ?? "chromium",
  ["--headless", "--no-sandbox", "--remote-debugging-pipe", `--user-data-dir=${profile}`],
  { stdio: ["ignore", "ignore", "ignore", "pipe", "pipe"], timeout: 120_000 },
);

// The DevTools protocol, whose messages are JSON and end with a zero byte.
const replies = [];
let unread = "";
chromium.stdio[4].setEncoding("utf8").on("data", (text) => {
  const messages = (unread + text).split("\0");
  unread = messages.pop();
  for (const message of messages.map((it) => JSON.parse(it))) replies[message.id]?.(message.result);
});

function send(method, params, sessionId) {
  return new Promise((resolve) => {
    const id = replies.push(resolve) - 1;
    chromium.stdio[3].write(JSON.stringify({ id, method, params, sessionId }) + "\0");
  });
}

const url = `http://127.0.0.1:${server.address().port}/`;
const { targetId } = await send("Target.createTarget", { url });
const { sessionId } = await send("Target.attachToTarget", { targetId, flatten: true });

// Evaluates an expression about the element that matches a selector, if there is one.
async function ask(selector, question) {
  const expression = `document.querySelector(${JSON.stringify(selector)})?.${question}`;
  return (await send("Runtime.evaluate", { expression }, sessionId))?.result.value;
}

async function click(selector) {
  const event = "new MouseEvent('click', { bubbles: true })";
  assert.notEqual(await ask(selector, `dispatchEvent(${event})`), undefined, `no ${selector}`);
}

async function fill(selector, value) {
  const expression = `document.querySelector("${selector}").value = "${value}"`;
  await send("Runtime.evaluate", { expression }, sessionId);
  for (const name of ["input", "change"]) {
    await ask(selector, `dispatchEvent(new Event('${name}', { bubbles: true }))`);
  }
}

async function expectText(selector, pattern) {
  const text = async () => (await ask(selector, "textContent")) ?? "";
  for (let tries = 0; tries < 400 && !pattern.test(await text()); tries++) await sleep(50);
  assert.match(await text(), pattern);
}

const [undo, restart, hint] = [1, 2, 3].map((place) => `.controls button:nth-child(${place})`);

try {
  await expectText("h2", /The Cloakroom/);
  server.close();
  server.closeAllConnections();

  // Every control is used, so that nothing can come to need the server unnoticed.
  await click("[aria-label='How to play']");
  await expectText("dialog h2", /How to play/);
  await click("dialog .primary");
  await click("[aria-label=Sound]");

  await click(hint);
  await expectText(".remarks", /Give the Duke the nightcap\. You can win in 4 moves\./);
  for (const chair of "21212") await click(`[data-mark="${chair}"]`);
  await click(hint);
  await expectText(".remarks", /It can't be done from here\. Undo 3 moves\./);
  await click(undo);
  await expectText(".countdown", /4 made/);
  await click(restart);

  for (const pocket of "123") {
    await click(`.pocket:nth-of-type(${pocket})`);
    await click("[data-mark=D]");
  }
  await click("[data-mark='2']");
  await expectText(".result", /You took 4 moves and no hints/);
  await click(".verdict .primary");
  await expectText("h2", /The Grand Staircase/);
  await click("header button");
  await expectText(".total", /^3 of 36 crowns/);

  await click("[role=tab]:last-child");
  await fill("dialog select", "reception");
  await fill("dialog input", "42");
  await click("dialog .primary");
  await expectText(".introduction h2", /Reception 42/);
  await click("[data-mark='2']");
  await click(restart);
  await expectText(".countdown", /0 made/);
  await click(undo);
  await expectText(".countdown", /1 made/);
  await click(restart);

  for (let left = 5; left > 0; left--) {
    await click(hint);
    await expectText(".remarks", new RegExp(`You can win in ${left} move`));
    if (await ask(".pocket.hinted", "isConnected")) await click(".pocket.hinted");
    await click(".seat.hinted");
  }
  await expectText(".result", /You took 5 moves and 5 hints, and par is 5\./);

  // A page test's clipboard never refuses, so that's tried here.
  const refuse = "writeText = () => Promise.reject(new DOMException('', 'NotAllowedError'))";
  const expression = `navigator.clipboard.${refuse}; document.execCommand = () => false`;
  await send("Runtime.evaluate", { expression }, sessionId);
  await click(".tip button");
  await expectText(".answer", /Copy this by hand/);
  assert.equal(await ask(".address", "textContent"), `${url}?party=reception-42`);

  await click(".verdict .primary");
  await expectText(".introduction h2", /^Reception (?!42$)/);
} finally {
  server.close();
  send("Browser.close");
  await once(chromium, "exit");
  rmSync(profile, { recursive: true, force: true, maxRetries: 10 });
}
