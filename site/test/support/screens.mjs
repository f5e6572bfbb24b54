import { hint, restart } from "./chromium.mjs";

// Takes a blank tab through every kind of screen that the page has, and yields a name for each.
export async function* screens(tab) {
  await tab.visit("/");
  await tab.click(hint);
  await tab.expectText(".remarks", /Give the Duke/);
  yield "a hint";
  await tab.click("[data-mark=E]");
  await tab.expectText(".inspector h3", /The Earl/);
  yield "a guest who is pointed at";
  await tab.click(".pocket:nth-of-type(3)");
  yield "a picked garment";
  for (const chair of "2121212") await tab.click(`[data-mark="${chair}"]`);
  await tab.expectText(".verdict", /You have been noticed/);
  yield "a loss";

  await tab.click(".choices button:nth-child(2)");
  for (const pocket of "123") {
    await tab.click(`.pocket:nth-of-type(${pocket})`);
    await tab.click("[data-mark=D]");
  }
  await tab.click("[data-mark='2']");
  await tab.expectText(".verdict", /Unaided/);
  yield "a win";

  await tab.click("[aria-label='How to play']");
  await tab.click("summary");
  yield "the help";
  await tab.click("dialog .primary");

  await tab.click("header button");
  yield "the rooms";
  await tab.click("[role=tab]:last-child");
  yield "the parties";
  await tab.click("dialog header button");

  await tab.askFor("ball", "5");
  await tab.expectText(".introduction h2", /Ball 5/);
  await tab.click("[data-mark='2']");
  await tab.click(restart);
  yield "a Ball";
  await tab.askFor("ball", "0");
  await tab.expectText("dialog [role=alert]", /Parties are numbered/);
  yield "a refused number";
  await tab.visit("/?party=picnic");
  await tab.expectText(".toast", /There is no such party/);
  yield "a link to no party";

  await tab.visit("/");
  await tab.enter(12);
  yield "the Throne Room";
}
