import clock { FakeClock }
import test_tabs { BrowserTab, css, open_blank_tab, open_tab, wait }
import ./helpers { tea }
import ./playing {
  Silence, ask_for, attend, choose, dress_the_duke, enter, follow_hints, let_in, list_parties,
  open_party, open_phone, recent, whereabouts,
}
import ./speaker { Speaker }

with test_tabs, Speaker = Silence {}

// It's 23:59 on 8 January 2027 in New York, and the 9th in UTC.
const before_midnight = 1_799_470_740_000

test "today is the local day on which the list was opened, and midnight disturbs no game"
    with Clock = FakeClock { ms: before_midnight } {
  tab = open_blank_tab()
  tab.set_time_zone("America/New_York")
  tab.visit("/")
  list_parties(tab)
  expect tab.texts(css(".today strong")) == ["Tea Party 270108", "Reception 270108", "Ball 270108"]
  tab.click(css(".today .party", showing: "Reception"))
  let_in()
  follow_hints(tab, 1)
  wait(2m)
  expect whereabouts(tab) == "Reception 270108: 1 made, par 5, 1 hint"

  list_parties(tab)
  expect tab.texts(css(".today strong")) == ["Tea Party 270109", "Reception 270109", "Ball 270109"]
  expect tab.texts(css(".recent strong")) == ["Reception 270108"]
  tab.click(css(".recent .party"))
  let_in()
  expect whereabouts(tab) == "Reception 270108: 1 made, par 5, 1 hint"
}

test "a number that's no party's is refused and the game stays, but spaces and zeros are ignored" {
  tab = open_tab("/")
  choose(tab, "2")
  for number in ["0", "1000000", "-3", "4.5", "abc", ""] {
    ask_for(tab, :tea, number)
    expect tab.is_visible("Parties are numbered from 1 to 999999.")
    tab.click("Close")
    let_in()
    expect whereabouts(tab) == "The Cloakroom: 1 made, par 4"
  }

  ask_for(tab, :tea, " 017 ")
  let_in()
  expect whereabouts(tab) == "Tea Party 17: 0 made, par 4" and tab.is_disabled("Undo")
  expect tab.address() == "/?party=tea-17"
}

test "a surprise is a new party of the chosen kind each time" {
  tab = open_tab("/")
  for i in 0..3 {
    list_parties(tab)
    if i == 0 { tab.type("Kind", "Reception") }
    tab.click("Surprise me")
    let_in()
  }

  expect recent(tab).map(name => name.starts_with("Reception ")) == [true, true, true]
}

test "a party's win is its own, leaves the palace's crowns alone, and leads to another party" {
  tab = open_tab("/")
  dress_the_duke(tab)
  attend(tab, tea(17))
  follow_hints(tab, 4)
  expect tab.texts(css(".best, .result"))
    == ["Your best: 4", "You took 4 moves and 4 hints, and par is 4."]
  expect tab.attribute(css(".verdict .crowns"), "aria-label") == "3 of 3 crowns"
  expect tab.texts(css(".quote")) == ["“Good heavens, we are overdressed. Fetch our slippers.”"]
  expect tab.texts(css(".choices button")) == ["Undo", "Restart", "Another party"]

  tab.click("Another party")
  let_in()
  expect whereabouts(tab).starts_with("Tea Party ") and recent(tab)[1..] == ["Tea Party 17"]
  for other in [Party { kind: :reception, number: 17 }, tea(18)] {
    attend(tab, other)
    expect tab.texts(css("h2, .tip")) == [other.name(), "Copy link"]
  }

  tab.reload()
  let_in()
  list_parties(tab)
  expect tab.texts(css(".recent .party:last-child :is(strong, small)"))
    == ["Tea Party 17", "Par 4, your best 4"]
  expect tab.attribute(css(".recent .party:last-child .crowns"), "aria-label") == "3 of 3 crowns"
  tab.click("Rooms")
  expect tab.texts(css(".total, .room:first-child small"))
    == ["3 of 36 crowns", "Par 4, your best 4"]
}

// Unlike `click`, this doesn't look for a part of the control that's uncovered.
fn click_middle(tab: BrowserTab, control: Str) {
  box = tab.bounding_box(control)
  tab.point_at(control, box.width / 2.0, box.height / 2.0)
  tab.pointer_down()
  tab.pointer_up()
}

fn tap_near_bottom(tab: BrowserTab, control: Str) {
  box = tab.bounding_box(control)
  tab.finger_down(control, box.width / 2.0, box.height - 3.0)
  tab.finger_up()
}

test "a click in the middle of Number, Enter or Surprise me works" {
  tab = open_tab("/")
  list_parties(tab)
  click_middle(tab, "Number")
  for key in ["1", "7"] { tab.press(key) }
  click_middle(tab, "Enter")
  let_in()
  expect whereabouts(tab) == "Tea Party 17: 0 made, par 4"
  list_parties(tab)
  click_middle(tab, "Surprise me")
  let_in()
  expect whereabouts(tab).starts_with("Tea Party ") and recent(tab)[1..] == ["Tea Party 17"]
}

test "a tap near the bottom of Number or Enter works, and a refusal moves no button" {
  set_time_limit(120s)
  (width, height) = each((390, 800), (820, 1100), (320, 800))
  tab = open_phone()
  tab.resize(width, height)
  for number in [1, 2] { attend(tab, tea(number)) }
  enter(tab, 1)
  list_parties(tab)
  wait(1s)
  expect not tab.overflows_horizontally(css("dialog, .wing"))
  buttons = tab.bounding_boxes(css("dialog button"))

  tap_near_bottom(tab, "Number")
  tab.press("0")
  tap_near_bottom(tab, "Enter")
  wait(1s)
  expect tab.is_visible("Parties are numbered from 1 to 999999.")
  expect tab.bounding_boxes(css("dialog button")) == buttons

  tab.type("Number", "17")
  tap_near_bottom(tab, "Enter")
  let_in()
  expect whereabouts(tab) == "Tea Party 17: 0 made, par 4"
}

test "each party has its story, and in one the list opens at the parties, with its kind chosen" {
  set_time_limit(120s)
  (code, kind, story) = each(
    (
      "tea-17",
      "Tea Party",
      "Every little finger in the room is raised, and most are pointing at you.",
    ),
    (
      "reception-17",
      "Reception",
      "Everyone is shaking hands, and trying very hard not to look down.",
    ),
    ("ball-17", "Ball", "A thousand candles are burning, and each of them shows off your stripes."),
  )

  tab = open_party(code)
  expect tab.texts(css(".story")) == [story]
  tab.click("Rooms & parties")
  expect tab.texts(css("[role=tab][aria-selected=true]")) == ["Parties"]
  expect Kind.from_name(tab.value("Kind"))?.title == kind
}
