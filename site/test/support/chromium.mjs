// Serves the built site and plays it in Chromium, for what a page test can't show.
import assert from "node:assert/strict";
import { spawn } from "node:child_process";
import { once } from "node:events";
import { mkdtempSync, readFileSync, rmSync } from "node:fs";
import { createServer } from "node:http";
import { tmpdir } from "node:os";
import { extname, join } from "node:path";
import { setTimeout as sleep } from "node:timers/promises";

const types = { ".html": "text/html", ".js": "text/javascript", ".css": "text/css" };

function answer(request, response) {
  const [path] = request.url.split("?");
  const file = join(process.env.SITE, path === "/" ? "index.html" : path);
  response.setHeader("content-type", types[extname(file)] ?? "image/svg+xml");
  try {
    response.end(readFileSync(file));
  } catch {
    response.writeHead(404).end();
  }
}

async function serve() {
  let respond = answer;
  const held = [];
  const server = createServer((request, response) => respond(request, response));
  await once(server.listen(0, "127.0.0.1"), "listening");
  return {
    origin: `http://127.0.0.1:${server.address().port}`,
    held,
    misbehave(fault) {
      respond = (_request, response) => fault(response);
    },
    stall() {
      respond = (request, response) => held.push(() => answer(request, response));
    },
    recover() {
      respond = answer;
      for (const finish of held.splice(0)) finish();
    },
    stop() {
      server.close();
      server.closeAllConnections();
    },
  };
}

// The DevTools protocol, whose messages are JSON and end with a zero byte.
function connect(chromium) {
  const replies = [];
  let unread = "";
  chromium.stdio[4].setEncoding("utf8").on("data", (text) => {
    const messages = (unread + text).split("\0");
    unread = messages.pop();
    for (const message of messages.map((it) => JSON.parse(it))) replies[message.id]?.(message.result);
  });

  return (method, params, sessionId) =>
    new Promise((resolve) => {
      const id = replies.push(resolve) - 1;
      chromium.stdio[3].write(JSON.stringify({ id, method, params, sessionId }) + "\0");
    });
}

const titles = { tea: "Tea Party", reception: "Reception", ball: "Ball" };

class Tab {
  constructor(send, origin) {
    this.send = send;
    this.origin = origin;
  }

  // Calls a function in the page. It gives undefined if the page goes away meanwhile.
  async run(action, ...values) {
    const expression = `(${action})(...${JSON.stringify(values)})`;
    const reply = await this.send("Runtime.evaluate", { expression, awaitPromise: true, returnByValue: true });
    assert.equal(reply?.exceptionDetails?.exception.description, undefined);
    return reply?.result.value;
  }

  async resize(width, height, isTouch = false) {
    await this.send("Emulation.setDeviceMetricsOverride", { width, height, deviceScaleFactor: 1, mobile: isTouch });
    await this.send("Emulation.setTouchEmulationEnabled", { enabled: isTouch });
  }

  // `scheme` is "dark" or "light".
  async forceColors(scheme) {
    const features = [
      { name: "forced-colors", value: "active" },
      { name: "prefers-color-scheme", value: scheme },
    ];
    await this.send("Emulation.setEmulatedMedia", { features });
  }

  // Ends the animations in progress, so that nothing is measured halfway through one.
  async settle() {
    await this.run(() => {
      for (const it of document.getAnimations()) it.effect.getComputedTiming().endTime < Infinity ? it.finish() : it.pause();
    });
  }

  // Takes a step that leaves the page, and waits until the next one has its hall.
  async #leave(method, params) {
    await this.run(() => {
      window.isLeaving = true;
      addEventListener("pagehide", () => (window.isLeaving = false));
    });
    await this.send(method, params);
    for (let tries = 0; tries < 400 && (await this.run(() => !!window.isLeaving)) !== false; tries++) await sleep(50);
    await this.expectText(".countdown", /made/);
  }

  async visit(address) {
    await this.#leave("Page.navigate", { url: this.origin + address });
  }

  async reload() {
    await this.#leave("Page.reload");
  }

  // Goes Forward by so many steps, or Back if that's negative, if the site has a page there.
  async go(step) {
    const { currentIndex, entries } = await this.send("Page.getNavigationHistory");
    const entry = entries[currentIndex + step];
    if (entry?.url.startsWith(this.origin)) await this.#leave("Page.navigateToHistoryEntry", { entryId: entry.id });
  }

  async texts(selector) {
    const find = (selector) => [...document.querySelectorAll(selector)].map((it) => it.textContent);
    return (await this.run(find, selector)) ?? [];
  }

  async expectText(selector, pattern) {
    const text = async () => (await this.texts(selector))[0] ?? "";
    for (let tries = 0; tries < 400 && !pattern.test(await text()); tries++) await sleep(50);
    assert.match(await text(), pattern);
  }

  // This goes straight to the element, even if it's covered or out of view.
  async click(selector) {
    const click = (selector) =>
      document.querySelector(selector)?.dispatchEvent(new MouseEvent("click", { bubbles: true }));
    assert.notEqual(await this.run(click, selector), undefined, `no ${selector}`);
  }

  async fill(selector, value) {
    const fill = (selector, value) => {
      const field = document.querySelector(selector);
      field.value = value;
      for (const name of ["input", "change"]) field.dispatchEvent(new Event(name, { bubbles: true }));
    };
    await this.run(fill, selector, value);
  }

  // Clicks the seat that has this letter or digit in the room's plan.
  async choose(mark) {
    await this.click(`[data-mark="${mark}"]`);
  }

  // Picks the garment that has this place in the bag, counting from 1.
  async pick(pocket) {
    await this.click(`.pocket:nth-of-type(${pocket})`);
  }

  // Wins the Cloakroom in par. `pockets` has the spares that the Duke hasn't been given yet.
  async dressTheDuke(pockets = [1, 2, 3]) {
    for (const pocket of pockets) {
      await this.pick(pocket);
      await this.choose("D");
    }
    await this.choose("2");
  }

  async listRooms() {
    await this.click("header button");
    await this.click("[role=tab]:first-child");
  }

  async closeList() {
    await this.click("dialog header button");
  }

  async enter(room) {
    await this.listRooms();
    await this.click(`.room:nth-of-type(${room})`);
  }

  async listParties() {
    await this.click("header button");
    await this.click("[role=tab]:last-child");
  }

  async askFor(kind, number) {
    await this.listParties();
    await this.fill("dialog select", kind);
    await this.fill("dialog input", number);
    await this.click("dialog .primary");
  }

  // Waits until the guests have arrived at a party whose name matches.
  async expectParty(name) {
    await this.expectText(".introduction h2", name);
  }

  async attend(kind, number) {
    await this.askFor(kind, number);
    await this.expectParty(new RegExp(`^${titles[kind]} ${number}$`));
  }
}

export const [undo, restart, hint] = [1, 2, 3].map((place) => `.controls button:nth-child(${place})`);

// Calls `play` with the server, and with a function that opens a blank tab with nothing saved.
export async function withSite(play) {
  const server = await serve();
  const profile = mkdtempSync(join(tmpdir(), "pajamas-"));
  const chromium = spawn(
    process.env.CHROME_PATH ?? "chromium",
    ["--headless", "--no-sandbox", "--remote-debugging-pipe", `--user-data-dir=${profile}`],
    { stdio: ["ignore", "ignore", "ignore", "pipe", "pipe"], timeout: 300_000 },
  );
  const send = connect(chromium);

  async function openTab() {
    const { browserContextId } = await send("Target.createBrowserContext");
    const { targetId } = await send("Target.createTarget", { url: "about:blank", browserContextId });
    const { sessionId } = await send("Target.attachToTarget", { targetId, flatten: true });
    return new Tab((method, params) => send(method, params, sessionId), server.origin);
  }

  try {
    await play(server, openTab);
  } finally {
    server.stop();
    send("Browser.close");
    await once(chromium, "exit");
    rmSync(profile, { recursive: true, force: true, maxRetries: 10 });
  }
}
