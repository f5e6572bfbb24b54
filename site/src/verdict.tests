import test_tabs { css, open_tab }
import ./playing {
  Silence, choose, countdown, dress_the_duke, enter, fidget, follow_hints, give, scores,
}
import ./speaker { Speaker }

with test_tabs, Speaker = Silence {}

test "a win in par earns three crowns" {
  tab = open_tab("/")
  dress_the_duke(tab)
  expect tab.texts(css(".result")) == ["You took 4 moves and no hints, and par is 4."]
  expect tab.attribute(css(".verdict .crowns"), "aria-label") == "3 of 3 crowns"
  expect tab.texts(css(".verdict .unaided")) == ["Unaided"]
}

test "a hint costs no crown, but the verdict counts it and isn't marked" {
  tab = open_tab("/")
  follow_hints(tab, 1)
  for garment in ["Pajamas", "Slippers"] { give(tab, garment, "D") }
  choose(tab, "2")

  // Undoing a restart brings the hint back with the win.
  for step in ["Restart", "Undo"] { tab.click(step) }
  expect tab.texts(css(".result")) == ["You took 4 moves and 1 hint, and par is 4."]
  expect tab.attribute(css(".verdict .crowns"), "aria-label") == "3 of 3 crowns"
  expect not tab.is_visible("Unaided")
}

test "a slow win earns one" {
  tab = open_tab("/")
  fidget(tab, 2)
  dress_the_duke(tab)
  expect tab.texts(css(".result")) == ["You took 6 moves and no hints, and par is 4."]
  expect tab.count(css(".verdict .crowns .missed")) == 2 and not tab.is_visible("Unaided")
}

test "when the moves run out you lose, no further move counts, and Restart begins again" {
  tab = open_tab("/")
  fidget(tab, 4)
  for garment in ["Nightcap", "Pajamas", "Slippers"] { give(tab, garment, "D") }
  expect tab.texts(css(".result")) == ["2 guests are still not dressed like you."]
  choose(tab, "2")
  expect countdown(tab) == ["The monarch has arrived", "7 made, par 4"]
  tab.click("Restart")
  expect countdown(tab) == ["The monarch arrives in 7 moves", "0 made, par 4"]
}

test "the monarch has other words for a win of two crowns, and for a win of one" {
  tab = open_tab("/")
  enter(tab, 4)
  for mark in ["A", "D"] { give(tab, "Nightcap", mark) }
  for mark in ["2", "1"] { choose(tab, mark) }
  expect tab.attribute(css(".verdict .crowns"), "aria-label") == "2 of 3 crowns"
  expect tab.texts(css(".quote")) == ["“Nobody told us it was to be pajamas. One moment.”"]
  enter(tab, 1)
  fidget(tab, 2)
  dress_the_duke(tab)
  expect tab.attribute(css(".verdict .crowns"), "aria-label") == "1 of 3 crowns"
  expect tab.texts(css(".quote")) == ["“We could have sworn we saw a tailcoat. No matter.”"]
  expect scores(tab)[0] == "3 of 36 crowns"
}

test "the Throne Room's win has the monarch's closing words, and offers the parties" {
  set_time_limit(120s)
  tab = open_tab("/")
  enter(tab, 12)
  follow_hints(tab, 9)
  expect tab.has_text(css(".quote"), "Long may we snooze.")
  tab.click("Parties")
  expect tab.count(css(".today .party")) == 3
}
