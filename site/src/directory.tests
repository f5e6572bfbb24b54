import random
import test_tabs { BrowserTab, css, open_tab }
import ./playing {
  Silence, bag, choose, countdown, dress_the_duke, enter, fidget, give, open_directory, scores,
}
import ./speaker { Speaker }

with test_tabs, Speaker = Silence {}

fn win_the_staircase(tab: BrowserTab) {
  give(tab, "Pajamas", "B")
  choose(tab, "1")
  choose(tab, "2")
}

test "a win leads to the next room, and a reload comes back to it" {
  tab = open_tab("/")
  expect scores(tab) == ["0 of 36 crowns", "Par 4", "Par 3"]
  dress_the_duke(tab)
  tab.click("Next room")
  expect tab.texts(css("h2")) == ["The Grand Staircase"] and bag(tab) == ["Pajamas"]
  tab.reload()
  expect tab.is_visible("Room 2 of 12") and countdown(tab)[1] == "0 made, par 3"
  expect scores(tab) == ["3 of 36 crowns", "Par 4, your best 4", "Par 3", "1. The Cloakroom"]
  open_directory(tab)
  expect tab.count(css(".room:first-child .missed")) == 0 and tab.count(css(".room .missed")) == 33
}

test "a better game replaces a score, and a worse or lost one doesn't" {
  tab = open_tab("/")
  fidget(tab, 7)
  expect scores(tab)[1] == "Par 4" and not tab.is_visible("Next room")
  for (wasted, crowns, best) in [(2, 1, 6), (0, 3, 4), (2, 3, 4)] {
    tab.click("Restart")
    fidget(tab, wasted)
    dress_the_duke(tab)
    expect scores(tab)[..2] == ["{crowns} of 36 crowns", "Par 4, your best {best}"]
  }
}

test "two tabs keep their own games, and pool their crowns" {
  (first, second) = (open_tab("/"), open_tab("/"))
  give(first, "Nightcap", "D")
  enter(second, 2)
  win_the_staircase(second)
  for garment in ["Pajamas", "Slippers"] { give(first, garment, "D") }
  choose(first, "2")
  expect scores(first)[..3] == ["6 of 36 crowns", "Par 4, your best 4", "Par 3, your best 3"]
  expect scores(second) == scores(first)
}

test "a reload keeps your room, though another tab has gone to another" {
  (first, second) = (open_tab("/"), open_tab("/"))
  enter(first, 3)
  enter(second, 9)
  first.reload()
  expect first.texts(css("h2")) == ["The Antechamber"]
}

test "each tab stays in its own room, and a new one opens in the room that was entered last" {
  set_time_limit(120s)
  var rng = random.new(each(0..3)), tabs: List<(BrowserTab, Int)> = [(open_tab("/"), 1)]
  var latest = 1
  for _ in 0..25 {
    chosen = rng.below(tabs.size)
    (tab, room) = copy tabs[chosen]
    match rng.below(5) {
      0 => tabs.push((open_tab("/"), latest))
      1 | 2 => tab.reload()
      else => {
        // This is any room but its own.
        latest = (room + rng.below(11)) % 12 + 1
        enter(tab, latest)
        tabs[chosen] = (tab, latest)
      }
    }

    for (other, its_room) in tabs { expect other.is_visible("Room {its_room} of 12") }
  }
}

test "choosing the room that you're in keeps the game, and another room drops what you held" {
  tab = open_tab("/")
  give(tab, "Nightcap", "D")
  enter(tab, 1)
  expect countdown(tab)[1] == "1 made, par 4"
  enter(tab, 12)
  tab.click("Pajamas")
  enter(tab, 2)

  // A real pointer may have come to rest on a seat when the dialog closed.
  tab.hover(css("h1"))
  expect tab.count(css(".pocket[aria-pressed=true]")) == 0 and tab.is_visible("Reading the room")
}

test "a win on the very last move is kept" {
  tab = open_tab("/")
  fidget(tab, 2)
  for garment in ["Nightcap", "Pajamas"] { give(tab, garment, "D") }
  give(tab, "Top hat", "A")
  give(tab, "Slippers", "D")
  choose(tab, "2")
  tab.reload()
  expect scores(tab) == ["1 of 36 crowns", "Par 4, your best 7", "Par 3"]
}
