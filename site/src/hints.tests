import test_tabs { BrowserTab, css, open_tab, wait }
import ./palace { rooms }
import ./playing { Silence, choose, fidget, follow_hints, marks, status }
import ./speaker { Speaker }

with test_tabs, Speaker = Silence {}

fn ask(tab: BrowserTab) -> Text {
  tab.click("Hint")
  wait(100ms)
  status(tab)
}

test "a hint names the next move and lights it up, until a move is made" {
  tab = open_tab("/")
  expect ask(tab) == "A footman whispers: “Give the Duke the nightcap. You can win in 4 moves.”"
  expect marks(tab, ".hinted") == "D" and tab.texts(css(".pocket.hinted")) == ["Nightcap"]
  choose(tab, "2")
  expect tab.count(css(".hinted")) == 0
}

test "a hint says how much to undo when it's too late" {
  tab = open_tab("/")
  fidget(tab, 5)
  expect ask(tab) == "A footman whispers: “It can't be done from here. Undo 3 moves.”"
  for _ in 0..3 { tab.click("Undo") }
  expect ask(tab).ends_with("You can win in 4 moves.”")
}

test "a hint that's still on its way when you move is dropped" {
  tab = open_tab("/")
  tab.press("h")
  expect status(tab) == "The footman is thinking…"
  choose(tab, "2")
  expect status(tab) == "You move to chair 2. Nobody copies anything."
}

test "following the hints wins every room in par" {
  set_time_limit(300s)
  tab = open_tab("/")
  for room in rooms {
    follow_hints(tab, room.par)
    expect tab.texts(css(".result")) == ["You took {room.par} moves, and par is {room.par}."]
    tab.click(css(".verdict .primary"))
  }

  expect tab.texts(css(".total")) == ["36 of 36 crowns"]
}
