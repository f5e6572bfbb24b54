// Undo and Restart. What they do to the count of hints is in hints.tests.
import test_tabs { BrowserTab, css, open_tab }
import ./palace { rooms }
import ./playing {
  Silence, ask, bag, converts, countdown, dress_the_duke, enter, fidget, give, marks, scores,
}
import ./solver { legal_moves }
import ./speaker { Speaker }

with test_tabs, Speaker = Silence {}

fn undo_times(tab: BrowserTab, times: Int) {
  for _ in 0..times { tab.click("Undo") }
}

test "undo takes back a move, with its round of imitation" {
  tab = open_tab("/")
  give(tab, "Nightcap", "D")
  give(tab, "Slippers", "D")
  tab.click("Pajamas")
  tab.click("Undo")
  expect converts(tab, :hat) == "ACD" and converts(tab, :shoes) == ""
  expect bag(tab) == ["Top hat", "Pajamas", "Slippers"] and marks(tab, ".guest.open") == ""
  tab.click("Undo")
  expect countdown(tab)[1] == "0 made, par 4" and tab.is_disabled("Undo")
}

test "undo sends the monarch back out" {
  tab = open_tab("/")
  fidget(tab, 7)
  tab.click("Undo")
  expect countdown(tab)[0] == "The monarch arrives in 1 move"
}

test "undo never goes back into another room" {
  tab = open_tab("/")
  dress_the_duke(tab)
  enter(tab, 2)
  tab.press("u")
  expect bag(tab) == ["Pajamas"] and countdown(tab)[1] == "0 made, par 3"
}

test "restarting puts everything back" {
  tab = open_tab("/")
  give(tab, "Nightcap", "D")
  tab.click("Slippers")
  tab.click("Restart")
  expect converts(tab, :hat) == "" and marks(tab, ".guest.open") == ""
  expect bag(tab) == ["Nightcap", "Pajamas", "Slippers"]
}

test "two restarts are one step, and Undo goes on into the game that it brings back" {
  tab = open_tab("/")
  for garment in ["Nightcap", "Pajamas"] { give(tab, garment, "D") }
  for _ in 0..2 { tab.press("r") }
  expect countdown(tab)[1] == "0 made, par 4"
  expect tab.is_disabled("Restart") and tab.is_enabled("Undo")
  tab.click("Undo")
  expect countdown(tab)[1] == "2 made, par 4"
  expect tab.texts(css(".tally .count")) == ["5 of 5", "3 of 5", "0 of 5"]
  expect bag(tab) == ["Top hat", "Tailcoat", "Slippers"]
  undo_times(tab, 2)
  expect countdown(tab)[1] == "0 made, par 4" and tab.is_disabled("Undo")
}

test "a score counts only the game in play, and a restart's own moves are undone before it" {
  tab = open_tab("/")
  fidget(tab, 2)
  tab.click("Restart")
  dress_the_duke(tab)
  saved = tab.stored(:local, "progress")
  for step in ["Restart", "Undo"] { tab.click(step) }
  expect tab.texts(css(".result")) == ["You took 4 moves and no hints, and par is 4."]
  expect tab.attribute(css(".verdict .crowns"), "aria-label") == "3 of 3 crowns"
  undo_times(tab, 4)
  expect countdown(tab) == ["The monarch arrives in 7 moves", "0 made, par 4"]
  tab.click("Undo")
  expect countdown(tab) == ["The monarch arrives in 5 moves", "2 made, par 4"]
  expect marks(tab, "[aria-label^='You,']") == "1"
  expect tab.stored(:local, "progress") == saved
  expect scores(tab)[1] == "Par 4, your best 4"
}

test "a change of room or a reload leaves no restart to undo" {
  tab = open_tab("/")
  fidget(tab, 1)
  tab.click("Restart")
  if each(true, false) {
    for room in [6, 1] { enter(tab, room) }
  } else {
    tab.reload()
  }

  expect countdown(tab)[1] == "0 made, par 4" and tab.is_disabled("Undo")
}

test "with no move made, a restart keeps the hint and what you're holding" {
  tab = open_tab("/")
  tab.click("Pajamas")
  _ = ask(tab)
  before = tab.screen()
  tab.press("r")
  expect tab.screen() == before and tab.is_disabled("Undo")
}

test "every step can be undone, however many restarts there have been" {
  room = rooms[0]
  var attempts = Attempts(room)
  for _ in 0..600 {
    expect attempts.play(legal_moves(room.hall)[0]) and attempts.restart(room)
  }

  for step in 0..1200 {
    expect attempts.undo() and attempts.game.moves.size == 1 - step % 2
  }

  expect not attempts.undo()
}
