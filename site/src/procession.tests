import test_tabs { css, open_tab }
import ./helpers { tea }
import ./host { host }
import ./playing { Silence, choose, countdown, fidget, open_party, run_out_of_time, whereabouts }
import ./speaker { Speaker }

with test_tabs, Speaker = Silence {}

test "the monarch comes one window nearer with each move, and not with a slip" {
  tab = open_tab("/")
  expect countdown(tab) == ["The monarch arrives in 7 moves", "0 made, par 4"]
  expect tab.count(css(".window")) == 7
  fidget(tab, 6)
  choose(tab, "D")
  expect countdown(tab) == ["The monarch arrives in 1 move", "6 made, par 4"]
  expect tab.count(css(".window.passed")) == 6
  expect tab.attribute(css(".arcade"), "style") == "--bays: 8; --reached: 6;"

  // The monarch starts at the first window, and so is at the fifth after four moves.
  expect tab.count(css(".window:nth-child(5).par")) == 1
}

test "the monarch arrives at a party three moves after par" {
  tab = open_party("tea-2")
  run_out_of_time(tab, host(tea(2)))
  expect whereabouts(tab) == "Tea Party 2: 6 made, par 3"
  expect tab.texts(css(".tip, .choices button")) == ["Copy link", "Undo", "Restart"]
}
