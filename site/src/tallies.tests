import test_tabs { css, open_tab }
import ./playing { Silence, give }
import ./speaker { Speaker }

with test_tabs, Speaker = Silence {}

test "the tallies count the guests in each of your garments, and not you" {
  tab = open_tab("/")
  give(tab, "Nightcap", "D")
  give(tab, "Slippers", "D")
  expect tab.texts(css(".tally .count")) == ["5 of 5", "0 of 5", "3 of 5"]
  expect tab.count(css(".pips .filled")) == 8
}
