import test_tabs { css, open_tab }
import ./playing {
  Silence, bag, choose, converts, countdown, give, let_land, marks, seat_at, status,
}
import ./speaker { Speaker }

with test_tabs, Speaker = Silence {}

test "a trade dresses a neighbor, fills the bag, and is copied by those who see two alike" {
  tab = open_tab("/")
  give(tab, "Nightcap", "D")
  expect converts(tab, :hat) == "ACD" and converts(tab, :outfit) == ""
  expect bag(tab) == ["Top hat", "Pajamas", "Slippers"]
  expect tab.count(css(".pocket .dandy")) == 1 and tab.count(css(".pocket .bedtime")) == 2
  expect status(tab)
    == "You give the Duke your nightcap, and bag the top hat. 2 guests copy the nightcap."

  give(tab, "Slippers", "D")
  expect converts(tab, :hat) == "ABCDE" and converts(tab, :shoes) == "ACD"
  expect status(tab).ends_with("2 guests copy the slippers and 2 copy the nightcap.")
}

test "holding a garment lights up the neighbors, and picking it again puts it back" {
  tab = open_tab("/")
  tab.click("Pajamas")
  expect marks(tab, ".guest.open") == "ACD"
  expect status(tab) == "Now choose a neighbor to take the pajamas."
  tab.click("Pajamas")
  expect marks(tab, ".guest.open") == ""
}

test "changing seat brings new neighbors, and puts back what you were holding" {
  tab = open_tab("/")
  tab.click("Pajamas")
  choose(tab, "2")
  expect status(tab) == "You move to chair 2. Nobody copies anything."
  expect tab.count(css("[aria-pressed=true].pocket")) == 0
  tab.click("Pajamas")
  expect marks(tab, ".guest.open") == "BDE"
}

test "a choice that isn't a move is explained, and changes nothing" {
  tab = open_tab("/")
  choose(tab, "D")
  expect status(tab) == "The Duke will trade. Pick something from your bag first."
  give(tab, "Nightcap", "E")
  expect status(tab) == "The Earl is too far away to trade with from this seat."
  choose(tab, "1")
  expect status(tab) == "That's you. You're keeping your own pajamas on."
  expect tab.is_disabled("Restart") and converts(tab, :hat) == ""
}

test "a guest won't trade for what they're already wearing" {
  tab = open_tab("/")
  give(tab, "Nightcap", "A")
  choose(tab, "2")
  give(tab, "Coronet", "B")
  expect status(tab) == "The Baroness is already wearing the coronet."
}

test "a double click on a chair is one move" {
  tab = open_tab("/")
  tab.double_click(seat_at("2"))
  expect tab.attribute(seat_at("2"), "aria-label") == "You, in chair 2"
  expect countdown(tab)[1] == "1 made, par 4"
}

test "the keyboard can make a move" {
  tab = open_tab("/")
  tab.press_in("Nightcap", "enter")
  tab.press_in(seat_at("D"), "space")
  let_land()
  expect converts(tab, :hat) == "ACD"
}
