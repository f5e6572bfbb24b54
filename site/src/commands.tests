import test_tabs { css, open_tab, role }
import ./playing { Silence, bag, choose, converts, countdown, dress_the_duke, enter, fidget, give, marks }
import ./speaker { Speaker }

with test_tabs, Speaker = Silence {}

test "undo takes back a move, with its round of imitation" {
  tab = open_tab("/")
  give(tab, "Nightcap", "D")
  give(tab, "Slippers", "D")
  tab.click("Pajamas")
  tab.click("Undo")
  expect converts(tab, :hat) == "ACD" and converts(tab, :shoes) == ""
  expect bag(tab) == ["Top hat", "Pajamas", "Slippers"] and marks(tab, ".guest.open") == ""
  tab.click("Undo")
  expect countdown(tab)[1] == "0 made, par 4" and tab.is_disabled("Undo")
}

test "undo sends the monarch back out" {
  tab = open_tab("/")
  fidget(tab, 7)
  tab.click("Undo")
  expect countdown(tab)[0] == "The monarch arrives in 1 move"
}

test "undo never goes back into another room" {
  tab = open_tab("/")
  dress_the_duke(tab)
  enter(tab, 2)
  tab.press("u")
  expect bag(tab) == ["Pajamas"] and countdown(tab)[1] == "0 made, par 3"
}

test "the keys pick, put back, undo and restart" {
  tab = open_tab("/")
  tab.press("3")
  tab.press("4")
  expect tab.texts(css(".pocket[aria-pressed=true]")) == ["Slippers"]
  tab.press("escape")
  expect tab.count(css(".pocket[aria-pressed=true]")) == 0

  fidget(tab, 4)
  tab.press("u")
  tab.press("control+z")
  expect countdown(tab)[1] == "2 made, par 4"
  tab.press("r")
  expect countdown(tab)[1] == "0 made, par 4"
}

test "the keys leave the game alone while the help is open" {
  tab = open_tab("/")
  choose(tab, "2")
  tab.click("How to play")
  expect tab.count(role(:dialog)) == 1
  tab.press("r")
  tab.press("escape")
  expect tab.count(role(:dialog)) == 0 and countdown(tab)[1] == "1 made, par 4"
}
