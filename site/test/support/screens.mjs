import { hint, restart } from "./chromium.mjs";

// Takes a blank tab through every kind of screen that the page has, and yields a name for each.
export async function* screens(tab) {
  await tab.visit("/");
  await tab.click(hint);
  await tab.expectText(".remarks", /Give the Duke/);
  yield "a hint";
  await tab.choose("E");
  await tab.expectText(".inspector h3", /The Earl/);
  yield "a guest who is pointed at";
  await tab.pick(3);
  yield "a picked garment";
  for (const chair of "2121212") await tab.choose(chair);
  await tab.expectText(".verdict", /You have been noticed/);
  yield "a loss";

  await tab.click(".choices button:nth-child(2)");
  await tab.dressTheDuke();
  await tab.expectText(".verdict", /Unaided/);
  yield "a win";

  await tab.click("[aria-label='How to play']");
  await tab.click("summary");
  yield "the help";
  await tab.click("dialog .primary");

  await tab.listRooms();
  yield "the rooms";
  await tab.click("[role=tab]:last-child");
  yield "the parties";
  await tab.closeList();

  await tab.attend("ball", "5");
  await tab.choose("2");
  await tab.click(restart);
  yield "a Ball";
  await tab.askFor("ball", "0");
  await tab.expectText("dialog [role=alert]", /Parties are numbered/);
  yield "a refused number";
  await tab.visit("/?party=picnic");
  await tab.expectText(".toast", /There is no such party/);
  yield "a link to no party";

  await tab.visit("/");
  await tab.enter(12);
  yield "the Throne Room";
}
