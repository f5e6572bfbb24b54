import test_tabs { css, open_tab, role }
import ./playing { Silence, choose, countdown, fidget }
import ./speaker { Speaker }

with test_tabs, Speaker = Silence {}

test "the keys pick, put back, undo and restart" {
  tab = open_tab("/")
  tab.press("3")
  tab.press("4")
  expect tab.texts(css(".pocket[aria-pressed=true]")) == ["Slippers"]
  tab.press("escape")
  expect tab.count(css(".pocket[aria-pressed=true]")) == 0

  fidget(tab, 4)
  tab.press("u")
  tab.press("control+z")
  expect countdown(tab)[1] == "2 made, par 4"
  tab.press("r")
  expect countdown(tab)[1] == "0 made, par 4"
}

test "the keys leave the game alone while the help is open" {
  tab = open_tab("/")
  choose(tab, "2")
  tab.click("How to play")
  expect tab.count(role(:dialog)) == 1
  tab.press("r")
  tab.press("escape")
  expect tab.count(role(:dialog)) == 0 and countdown(tab)[1] == "1 made, par 4"
}
