import test_tabs { css, open_tab }
import ./palace { rooms }
import ./playing {
  Silence, ask, choose, countdown, enter, fidget, follow_hints, give, let_answer, marks, status,
}
import ./speaker { Speaker }

with test_tabs, Speaker = Silence {}

test "a hint names the next move and lights it up, until a move is made" {
  tab = open_tab("/")
  expect ask(tab) == "A footman whispers: “Give the Duke the nightcap. You can win in 4 moves.”"
  expect marks(tab, ".hinted") == "D" and tab.texts(css(".pocket.hinted")) == ["Nightcap"]
  choose(tab, "2")
  expect tab.count(css(".hinted")) == 0
}

test "a hint says how much to undo when it's too late" {
  tab = open_tab("/")
  fidget(tab, 5)
  expect ask(tab) == "A footman whispers: “It can't be done from here. Undo 3 moves.”"
  for _ in 0..3 { tab.click("Undo") }
  expect ask(tab).ends_with("You can win in 4 moves.”")
}

test "a hint's undos count only the game in play" {
  tab = open_tab("/")
  fidget(tab, 3)
  tab.click("Restart")
  fidget(tab, 4)
  expect ask(tab) == "A footman whispers: “It can't be done from here. Undo 2 moves.”"
}

test "a hint that's still on its way when you move is dropped" {
  tab = open_tab("/")
  tab.press("h")
  expect status(tab) == "The footman is thinking…"
  choose(tab, "2")
  expect status(tab) == "You move to chair 2. Nobody copies anything."
  expect countdown(tab)[1] == "1 made, par 4"
}

test "a hint counts once, when it's answered, and undoing a move doesn't take it back" {
  tab = open_tab("/")
  tab.press("h")
  expect countdown(tab)[1] == "0 made, par 4"
  let_answer()
  tab.click("Slippers")
  _ = ask(tab)
  expect countdown(tab) == ["The monarch arrives in 7 moves", "0 made, par 4, 1 hint"]
  give(tab, "Nightcap", "D")
  _ = ask(tab)
  expect countdown(tab)[1] == "1 made, par 4, 2 hints"
  tab.click("Undo")
  expect countdown(tab)[1] == "0 made, par 4, 2 hints"
  _ = ask(tab)
  expect countdown(tab)[1] == "0 made, par 4, 3 hints"
}

test "a hint to undo counts, and each game keeps its own count when a restart is undone" {
  tab = open_tab("/")
  fidget(tab, 4)
  expect ask(tab).ends_with("Undo 2 moves.”") and countdown(tab)[1] == "4 made, par 4, 1 hint"
  tab.click("Restart")
  expect countdown(tab)[1] == "0 made, par 4"
  follow_hints(tab, 2)
  for count in ["1 made, par 4, 2 hints", "0 made, par 4, 2 hints", "4 made, par 4, 1 hint"] {
    tab.click("Undo")
    expect countdown(tab)[1] == count
  }
}

test "a reload or a change of room begins with no hints" {
  tab = open_tab("/")
  _ = ask(tab)
  enter(tab, 1)
  expect countdown(tab)[1] == "0 made, par 4, 1 hint"
  if each(true, false) {
    for room in [6, 1] { enter(tab, room) }
  } else {
    tab.reload()
  }

  expect countdown(tab)[1] == "0 made, par 4"
}

test "following the hints wins every room in par" {
  set_time_limit(300s)
  tab = open_tab("/")
  for room in rooms {
    follow_hints(tab, room.par)
    expect tab.texts(css(".result"))
      == ["You took {room.par} moves and {room.par} hints, and par is {room.par}."]
    tab.click(css(".verdict .primary"))
  }

  expect tab.texts(css(".total")) == ["36 of 36 crowns"]
}
