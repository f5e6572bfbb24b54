// Changing room or party, links, reloads, new tabs and Back.
import random
import test_tabs { BrowserTab, css, open_tab, wait }
import ./helpers { tea }
import ./host { host }
import ./party { Kind, Party }
import ./playing {
  Silence, ask, ask_for, attend, bag, choose, clothes_in, countdown, enter, follow_hints, give,
  has_exactly, let_in, list_parties, open_party, recent, seat_at, status, whereabouts,
}
import ./speaker { Speaker }
import ./wording { capitalized, garment_name, seat_label }

with test_tabs, Speaker = Silence {}

const library = "The Library: 0 made, par 4"

test "choosing the room that you're in keeps the game, and another room drops what you held" {
  tab = open_tab("/")
  give(tab, "Nightcap", "D")
  enter(tab, 1)
  expect countdown(tab)[1] == "1 made, par 4"
  enter(tab, 12)
  tab.click("Pajamas")
  enter(tab, 2)

  // A real pointer may have come to rest on a seat when the dialog closed.
  tab.hover(css("h1"))
  expect tab.count(css(".pocket[aria-pressed=true]")) == 0 and tab.is_visible("Reading the room")
}

test "a later choice wins over guests who are still arriving, and five recent parties are kept" {
  tab = open_tab("/")
  ask_for(tab, :ball, "999999")
  expect tab.is_visible("The guests are arriving…")
  enter(tab, 6)
  wait(10s)
  expect whereabouts(tab) == "The Library: 0 made, par 4" and recent(tab).is_empty()

  ask_for(tab, :ball, "999999")
  for number in [1, 2, 3, 4, 5, 6, 3] { attend(tab, tea(number)) }
  expect recent(tab) == [3, 6, 5, 4, 2].map(number => "Tea Party {number}")
  other = open_tab("/")
  let_in()
  expect whereabouts(other) == "Tea Party 3: 0 made, par 4"
}

test "no key reaches the game in hand while guests arrive, and it's there if you turn back" {
  tab = open_tab("/")
  choose(tab, "2")
  ask_for(tab, :ball, "1")
  tab.press("u")
  enter(tab, 1)
  wait(10s)
  expect whereabouts(tab) == "The Cloakroom: 1 made, par 4" and tab.address() == "/"
}

test "if you turn back while guests arrive, the game still has its hint and what you had picked" {
  tab = open_tab("/")
  give(tab, "Nightcap", "D")
  _ = ask(tab)
  tab.click("Slippers")
  ask_for(tab, :ball, "732245")
  expect tab.is_visible("The guests are arriving…")
  enter(tab, 1)
  wait(10s)
  expect whereabouts(tab) == "The Cloakroom: 1 made, par 4, 1 hint"
  expect status(tab) == "A footman whispers: “Give the Duke the pajamas. You can win in 3 moves.”"
  expect tab.texts(css(".pocket[aria-pressed=true]")) == ["Slippers"] and recent(tab).is_empty()
}

test "a round or a hint that's in the air doesn't follow you to a party" {
  tab = open_tab("/")
  tab.click(seat_at("2"))
  tab.press("h")
  attend(tab, tea(2))
  expect whereabouts(tab) == "Tea Party 2: 0 made, par 3"
    and tab.count(css(".hinted, .flight")) == 0
}

// The page makes its hall in JavaScript, and this test makes it in native code.
test "a link says that the guests are arriving, and then shows the party that `host` makes" {
  party = Party { kind: each(Kind.all), number: each(17, 999_999) }
  room = host(party)
  tab = open_tab("/?party={party.code()}")
  expect tab.texts(css("main > *")) == [party.name(), "The guests are arriving…"]
  let_in()
  expect whereabouts(tab) == "{party.name()}: 0 made, par {room.par}"
  expect tab.texts(css(".story")) == [room.story]
  expect has_exactly(tab, ".seat .worn", clothes_in(room.hall))
  expect bag(tab) == room.hall.bag.map(it => capitalized(garment_name(it)))
  for i, seat in room.hall.seats {
    expect tab.attribute(seat_at("{seat.mark}"), "aria-label") == seat_label(room.hall, i)
  }
}

test "a link opens its party whatever was entered last, and a room's address names no party" {
  tab = open_tab("/")
  enter(tab, 6)
  tab.visit("/?party=tea-017&from=ada")
  let_in()
  expect whereabouts(tab) == "Tea Party 17: 0 made, par 4" and tab.address() == "/?party=tea-17"
  expect tab.count(css(".toast")) == 0 and recent(tab) == ["Tea Party 17"]
  enter(tab, 6)
  expect tab.address() == "/"
  tab.reload()
  expect whereabouts(tab) == library and tab.address() == "/"
}

test "a link's party isn't entered if you go back to your room before its guests have arrived" {
  tab = open_tab("/")
  enter(tab, 6)
  tab.visit("/?party=ball-732245")
  expect tab.is_visible("The guests are arriving…")
  enter(tab, 6)
  wait(10s)
  expect whereabouts(tab) == library and tab.address() == "/" and recent(tab).is_empty()
  tab.reload()
  expect whereabouts(tab) == library
}

test "a link to no party opens the usual room, and says so" {
  enter(open_tab("/"), 6)
  tab = open_party(each("ball-0", "picnic-3", "tea", ""))
  expect whereabouts(tab) == library and tab.address() == "/"
  expect tab.is_visible("There is no such party.") and tab.count(css(".toast")) == 1
  expect recent(tab).is_empty()
}

test "the usual room may itself be a party" {
  _ = open_party("tea-3")
  tab = open_party("picnic-3")
  expect whereabouts(tab) == "Tea Party 3: 0 made, par 4" and tab.address() == "/?party=tea-3"
  expect tab.is_visible("There is no such party.")
}

test "a reload keeps your room, though another tab has gone to another" {
  (first, second) = (open_tab("/"), open_tab("/"))
  enter(first, 3)
  enter(second, 9)
  first.reload()
  expect first.texts(css("h2")) == ["The Antechamber"]
}

test "each tab stays in its own room, and a new one opens in the room that was entered last" {
  set_time_limit(120s)
  var rng = random.new(each(0..3)), tabs: List<(BrowserTab, Int)> = [(open_tab("/"), 1)]
  var latest = 1
  for _ in 0..25 {
    chosen = rng.below(tabs.size)
    (tab, room) = copy tabs[chosen]
    match rng.below(5) {
      0 => tabs.push((open_tab("/"), latest))
      1 | 2 => tab.reload()
      else => {
        // This is any room but its own.
        latest = (room + rng.below(11)) % 12 + 1
        enter(tab, latest)
        tabs[chosen] = (tab, latest)
      }
    }

    for (other, its_room) in tabs { expect other.is_visible("Room {its_room} of 12") }
  }
}

test "two tabs that wait for guests at once pool their parties, and a reload reorders nothing" {
  (first, second) = (open_tab("/"), open_tab("/"))
  ask_for(first, :tea, "1")
  ask_for(second, :tea, "2")
  let_in()
  follow_hints(first, 3)
  follow_hints(second, 3)
  follow_hints(first, 1)
  before = recent(first)
  expect before.sorted() == ["Tea Party 1", "Tea Party 2"]
  for tab in [first, second] {
    tab.reload()
    let_in()
    expect recent(tab) == before
  }

  list_parties(second)
  expect second.texts(css(".recent small")).sorted() == ["Par 3, your best 3", "Par 4, your best 4"]
}

test "a reload starts a party again, and a new tab opens wherever was entered last" {
  first = open_party("tea-3")
  follow_hints(first, 1)
  second = open_tab("/")
  let_in()
  expect whereabouts(second) == "Tea Party 3: 0 made, par 4" and second.address() == "/?party=tea-3"
  enter(second, 6)
  expect whereabouts(first) == "Tea Party 3: 1 made, par 4, 1 hint"
  first.reload()
  let_in()
  expect whereabouts(first) == "Tea Party 3: 0 made, par 4" and first.is_disabled("Undo")
  expect whereabouts(open_tab("/")) == library
}

test "a room that's chosen while a reload waits for its guests is entered, even the first" {
  tab = open_party("tea-3")
  tab.reload()
  expect tab.is_visible("The guests are arriving…")
  enter(tab, 1)
  wait(10s)
  expect whereabouts(tab) == "The Cloakroom: 0 made, par 4" and tab.address() == "/"
  expect open_tab("/").is_visible("Room 1 of 12")
}

test "a reload while guests arrive keeps their party, and doesn't reorder Recent" {
  tab = open_party("tea-17")
  attend(tab, tea(18))
  ask_for(tab, :tea, "17")
  expect tab.is_visible("The guests are arriving…")
  expect recent(tab) == ["Tea Party 18", "Tea Party 17"]
  tab.reload()
  let_in()
  expect whereabouts(tab) == "Tea Party 17: 0 made, par 4"
  expect recent(tab) == ["Tea Party 18", "Tea Party 17"]
}

// A page test's browser keeps no page in memory.
test "if Back loads the page afresh, it opens the party that's named, or else where the tab last was" {
  tab = open_party("tea-17")
  tab.visit("/")
  enter(tab, 6)
  tab.visit("/?party=tea-18")
  let_in()
  enter(open_tab("/"), 2)
  tab.back()
  let_in()
  expect whereabouts(tab) == "Tea Party 18: 0 made, par 3" and tab.address() == "/?party=tea-18"
  tab.back()
  let_in()
  expect whereabouts(tab) == "Tea Party 17: 0 made, par 4"
  expect recent(tab) == ["Tea Party 17", "Tea Party 18"]
}
