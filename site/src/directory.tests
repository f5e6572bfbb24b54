import test_tabs { css, open_tab }
import ./playing { Silence, bag, countdown, dress_the_duke, list_parties, open_directory, scores }
import ./speaker { Speaker }

with test_tabs, Speaker = Silence {}

test "a win leads to the next room, and a reload comes back to it" {
  tab = open_tab("/")
  expect scores(tab) == ["0 of 36 crowns", "Par 4", "Par 3"]
  dress_the_duke(tab)
  tab.click("Next room")
  expect tab.texts(css("h2")) == ["The Grand Staircase"] and bag(tab) == ["Pajamas"]
  tab.reload()
  expect tab.is_visible("Room 2 of 12") and countdown(tab)[1] == "0 made, par 3"
  expect scores(tab) == ["3 of 36 crowns", "Par 4, your best 4", "Par 3", "1. The Cloakroom"]
  open_directory(tab)
  expect tab.count(css(".room:first-child .missed")) == 0 and tab.count(css(".room .missed")) == 33
}

test "the arrow keys go to and fro between the rooms and the parties" {
  tab = open_tab("/")
  list_parties(tab)
  tab.press("left")
  expect tab.count(css(".room")) == 12
  tab.press("right")
  expect tab.is_visible("Today")
}
