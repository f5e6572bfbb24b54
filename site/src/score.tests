// Bests, crowns and the mark "Unaided", as wins earn them.
import test_tabs { BrowserTab, css, open_tab }
import ./helpers { tea }
import ./host { host }
import ./palace { rooms }
import ./playing {
  Silence, ask, attend, choose, countdown, dress_the_duke, enter, fidget, follow_hints, give,
  let_in, list_parties, open_directory, scores, win_unaided,
}
import ./speaker { Speaker }

with test_tabs, Speaker = Silence {}

const unmarked: List<Text> = ["3 of 36 crowns", "Par 4, your best 4", "Par 3"]
const marked: List<Text> = unmarked + ["1. The Cloakroom"]

// A win's crowns, any mark, and its sentence.
fn verdict(tab: BrowserTab) -> List<Text> {
  crowns = tab.attribute(css(".verdict .crowns"), "aria-label") else panic("crowns have a label")
  [crowns] + tab.texts(css(".verdict .unaided, .result"))
}

test "a better game replaces a score, and a worse or lost one doesn't" {
  tab = open_tab("/")
  fidget(tab, 7)
  expect scores(tab)[1] == "Par 4" and not tab.is_visible("Next room")
  for (wasted, crowns, best) in [(2, 1, 6), (0, 3, 4), (2, 3, 4)] {
    tab.click("Restart")
    fidget(tab, wasted)
    dress_the_duke(tab)
    expect scores(tab)[..2] == ["{crowns} of 36 crowns", "Par 4, your best {best}"]
  }
}

test "a win on the very last move is kept" {
  tab = open_tab("/")
  fidget(tab, 2)
  for garment in ["Nightcap", "Pajamas"] { give(tab, garment, "D") }
  give(tab, "Top hat", "A")
  give(tab, "Slippers", "D")
  choose(tab, "2")
  tab.reload()
  expect scores(tab) == ["1 of 36 crowns", "Par 4, your best 7", "Par 3"]
}

fn win_the_staircase(tab: BrowserTab) {
  give(tab, "Pajamas", "B")
  choose(tab, "1")
  choose(tab, "2")
}

test "two tabs keep their own games, and pool their crowns" {
  (first, second) = (open_tab("/"), open_tab("/"))
  give(first, "Nightcap", "D")
  enter(second, 2)
  win_the_staircase(second)
  for garment in ["Pajamas", "Slippers"] { give(first, garment, "D") }
  choose(first, "2")
  expect scores(first)[..3] == ["6 of 36 crowns", "Par 4, your best 4", "Par 3, your best 3"]
  expect scores(second) == scores(first)
}

test "a win in par with no hints marks that room alone, and a reload keeps the mark" {
  tab = open_tab("/")
  dress_the_duke(tab)
  expect verdict(tab)
    == ["3 of 3 crowns", "Unaided", "You took 4 moves and no hints, and par is 4."]
  tab.reload()
  expect scores(tab) == marked
  open_directory(tab)
  expect tab.texts(css(".room .unaided")) == ["Unaided"]
}

test "hints that were heard before an undo keep a win from being marked" {
  tab = open_tab("/")
  for _ in 0..2 { _ = ask(tab) }
  expect countdown(tab)[1] == "0 made, par 4, 1 hint"
  give(tab, "Nightcap", "D")
  _ = ask(tab)
  expect countdown(tab)[1] == "1 made, par 4, 2 hints"
  tab.click("Undo")
  expect countdown(tab)[1] == "0 made, par 4, 2 hints"
  dress_the_duke(tab)
  expect verdict(tab) == ["3 of 3 crowns", "You took 4 moves and 2 hints, and par is 4."]
  expect scores(tab) == unmarked
}

test "hints that were heard before a restart don't" {
  tab = open_tab("/")
  fidget(tab, 4)
  expect ask(tab).ends_with("Undo 2 moves.”") and countdown(tab)[1] == "4 made, par 4, 1 hint"
  tab.click("Restart")
  expect countdown(tab)[1] == "0 made, par 4"
  dress_the_duke(tab)
  expect scores(tab) == marked
}

test "a slow win with no hints and a hinted win in par don't add up to a mark" {
  tab = open_tab("/")
  fidget(tab, 2)
  dress_the_duke(tab)
  expect verdict(tab) == ["1 of 3 crowns", "You took 6 moves and no hints, and par is 4."]
  tab.click("Restart")
  _ = ask(tab)
  dress_the_duke(tab)
  expect scores(tab) == unmarked
}

test "a later win with hints isn't marked itself, and leaves the room's mark" {
  tab = open_tab("/")
  dress_the_duke(tab)
  tab.click("Restart")
  follow_hints(tab, 4)
  expect verdict(tab) == ["3 of 3 crowns", "You took 4 moves and 4 hints, and par is 4."]
  expect scores(tab) == marked
}

// Each party in one of the lists that's marked.
fn marked_in(tab: BrowserTab, list: Str) -> List<Text> {
  list_parties(tab)
  found = tab.texts(css("{list} .party:has(.unaided) strong"))
  tab.click("Close")
  found
}

test "a party is marked in Recent once it's won without asking, and no room is" {
  tab = open_tab("/")
  attend(tab, tea(17))
  follow_hints(tab, 4)
  expect marked_in(tab, ".recent").is_empty()
  list_parties(tab)
  expect tab.attribute(css(".recent .crowns"), "aria-label") == "3 of 3 crowns"
  tab.reload()
  let_in()
  expect countdown(tab)[1] == "0 made, par 4"
  win_unaided(tab, host(tea(17)))
  expect marked_in(tab, ".recent") == ["Tea Party 17"]
  expect scores(tab) == ["0 of 36 crowns", "Par 4", "Par 3"]
}

test "one of today's parties is marked there too" {
  tab = open_tab("/")
  party = tea(270301)
  attend(tab, party)
  win_unaided(tab, host(party))
  expect marked_in(tab, ".today") == ["Tea Party 270301"]
}

test "tabs that play at once share their marks, and not their hints" {
  (first, second, third) = (open_tab("/"), open_tab("/"), open_tab("/"))
  enter(third, 2)
  follow_hints(second, 3)
  dress_the_duke(first)
  follow_hints(second, 1)
  expect scores(second) == marked
  win_unaided(third, rooms[1])
  for tab in [first, second, third] {
    expect scores(tab)[3..] == ["1. The Cloakroom", "2. The Grand Staircase"]
  }
}
