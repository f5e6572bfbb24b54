import json
import test_tabs { BoundingBox, BrowserTab, css, open_tab }
import ./geometry { extent }
import ./hall { Hall }
import ./host { host }
import ./palace { rooms }
import ./party { Kind, Party }
import ./playing {
  Silence, attend, choose, countdown, dress_the_duke, enter, follow_hints, in_seat, let_answer,
  let_in, marks, open_directory, open_phone, run_out_of_time, seat_at, win_unaided,
}
import ./progress { Progress }
import ./room { Room }
import ./speaker { Speaker }
import ./wording { audience, watch_list }

with test_tabs, Speaker = Silence {}

test "the largest room fits a phone and a laptop, with the bag in sight" {
  set_time_limit(120s)
  (width, height) = each((360, 740), (1280, 650))
  tab = open_tab("/")
  tab.resize(width, height)
  enter(tab, 12)
  expect not tab.overflows_horizontally(css("html"))
  for part in [".bag", ".floor svg", ".arcade"] {
    box = tab.bounding_box(css(part))
    expect box.x >= 0.0 and box.x + box.width <= F64(width) and box.y + box.height <= F64(height)
  }
}

test "the sound button is on the screen of a small phone" {
  tab = open_phone()
  tab.resize(320, 568)
  box = tab.bounding_box("Sound")
  expect box.x + box.width <= 320.0
}

fn expect_to_fit(tab: BrowserTab, width: Int) {
  for box in tab.bounding_boxes(css("button, .seat, dialog")) {
    expect box.x >= 0.0 and box.x + box.width <= F64(width)
  }

  expect not tab.overflows_horizontally(css("html"))
}

test "no control on any screen runs off the side of a phone or a tablet" {
  set_time_limit(120s)
  width = each(320, 344, 360, 412, 720)
  tab = open_phone()
  tab.resize(width, 740)
  dress_the_duke(tab)
  expect_to_fit(tab, width)
  enter(tab, 12)
  expect_to_fit(tab, width)
  for dialog in ["Room 12 of 12", "How to play"] {
    tab.click(dialog)
    expect_to_fit(tab, width)
    tab.press("escape")
  }
}

fn is_within(box: BoundingBox, frame: BoundingBox) -> Bool {
  frame.x <= box.x
    and box.x + box.width <= frame.x + frame.width
    and frame.y <= box.y
    and box.y + box.height <= frame.y + frame.height
}

// Each match is inside the window, and inside the parts of the page that would cut it off.
fn expect_in_view(tab: BrowserTab, selector: Str, size: (Int, Int), frames: Str = "main") {
  window = BoundingBox { x: 0.0, y: 0.0, width: F64(size.0), height: F64(size.1) }
  boxes = tab.bounding_boxes(css(selector))
  for frame in tab.bounding_boxes(css(frames)) + [window] {
    for box in boxes { expect is_within(box, frame) }
  }
}

test "an explanation's last line is in view in a window of 1280 by 600" {
  (room, mark, last_line) = each(
    (1, "C", "Watched by the Duke and the Earl."),
    (12, "D", "Watched by the Countess, the General and the Herald."),
  )

  tab = open_tab("/")
  tab.resize(1280, 600)
  enter(tab, room)
  tab.hover(seat_at(mark))
  expect tab.texts(css(".inspector > :last-child")) == [last_line]
  expect_in_view(tab, ".inspector > *", (1280, 600), frames: "main, aside")
}

// These are the smallest window, the shortest with a taller wall, and the shortest that's upright.
const desktops = [(1280, 600), (1280, 737), (1280, 1281)]

test "from 1280 by 600 up, every seat's explanation is wholly in view, with the story and the tip" {
  set_time_limit(300s)
  size = each(desktops)
  tab = open_tab("/")
  tab.resize(size.0, size.1)
  for index, room in rooms {
    enter(tab, index + 1)
    for is_lost in [false, true] {
      // With a garment in hand, the neighbors' explanations are of a trade.
      if is_lost { run_out_of_time(tab, room) } else { tab.press("1") }
      for seat in room.hall.seats {
        tab.hover(seat_at("{seat.mark}"))
        expect tab.count(css(".inspector .audience")) == 1
        expect_in_view(tab, ".inspector > *, .tally", size, frames: "main, aside")
        expect_in_view(tab, ".story, .tip", size, frames: "main, .introduction")
      }
    }

    tab.hover(css("h1"))
    expect_in_view(tab, ".inspector > *", size, frames: "main, aside")
    expect_in_view(tab, ".story, .tip", size, frames: "main, .introduction")
  }
}

test "where the column can't hold everything, the tip gives way only to an explanation" {
  size = (1100, 600)
  tab = open_tab("/")
  tab.resize(size.0, size.1)
  expect_in_view(tab, ".story, .tip", size, frames: "main, .introduction")
  tab.hover(seat_at("C"))
  expect_in_view(tab, ".inspector > *", size, frames: "main, aside")
}

test "on a phone on its side, each room opens with its whole hall, the bag and the controls in view" {
  set_time_limit(120s)
  size = each((844, 390), (932, 430), (667, 375), (844, 330))
  tab = open_phone()
  tab.resize(size.0, size.1)
  for index, room in rooms {
    enter(tab, index + 1)
    expect tab.count(css(".seat")) == room.hall.seats.size
    expect_in_view(tab, ".seat, .you, .arcade, .countdown", size)
    expect_in_view(tab, ".handle, .pocket, .controls button, .remarks", size, frames: ".bar")
    expect not tab.bounding_box(css(".floor svg")).overlaps(tab.bounding_box(css(".bar")))

    // No seat is too small for a finger.
    expect tab.bounding_box(in_seat("A", ".target")).width >= 40.0
  }

  expect not tab.overflows_horizontally(css("html"))
}

test "on a phone on its side, the verdict and the next room are in view too" {
  set_time_limit(120s)
  size = each((844, 390), (667, 375))
  tab = open_phone()
  tab.resize(size.0, size.1)
  dress_the_duke(tab)
  expect_in_view(tab, ".seat, .verdict > *", size)
  tab.tap("Next room")
  expect_in_view(tab, ".seat, .pocket, .controls button", size)
  run_out_of_time(tab, rooms[1])
  expect_in_view(tab, ".seat, .verdict > *", size)
}

const tall_phone = (390, 800)

test "at 390 by 800, Undo, Restart and Hint are wholly in view in every room" {
  set_time_limit(120s)
  tab = open_phone()
  tab.resize(tall_phone.0, tall_phone.1)
  for number in reverse 1..=rooms.size {
    enter(tab, number)
    expect tab.texts(css(".controls button")) == ["Undo", "Restart", "Hint"]
    expect_in_view(tab, "h1, .seat, .pocket, .controls button", tall_phone, frames: ".palace")
  }

  dress_the_duke(tab)
  expect_in_view(tab, "h1, .choices button", tall_phone, frames: ".palace")
}

// A line of the title is about 20 pixels high, so a third would reach the edges of the bar.
fn expect_short_title(tab: BrowserTab) {
  (title, bar) = (tab.bounding_box(css("h1")), tab.bounding_box(css(".palace > header")))
  expect title.height < 45.0 and bar.height == 56.0
}

test "on a phone, the title takes two lines at most, in a party as in a room" {
  set_time_limit(120s)
  tab = open_phone()
  tab.resize(each(390, 375, 360), 800)
  enter(tab, 12)
  expect_short_title(tab)
  attend(tab, Party { kind: :ball, number: 5 })
  expect_short_title(tab)
  for box in tab.bounding_boxes(css("header button")) {
    expect box.width >= 44.0 and box.height >= 44.0
  }
}

test "at 390 by 800, a Ball's count of hints is in view with the controls, under a short title" {
  tab = if each(true, false) { open_phone() } else { open_tab("/") }
  tab.resize(tall_phone.0, tall_phone.1)
  attend(tab, Party { kind: :ball, number: 5 })
  follow_hints(tab, 2)
  expect tab.texts(css(".countdown span")) == ["2 made, par 8, 2 hints"]
  expect_in_view(tab, "h1, .countdown > *, .controls button", tall_phone, frames: ".palace")
  expect_short_title(tab)
}

test "a dozen hints in the longest game add no line to the countdown" {
  set_time_limit(120s)
  tab = open_phone()
  enter(tab, 12)
  for _ in 0..12 {
    tab.press("h")
    let_answer()
    choose(tab, marks(tab, ".seat.open").first_bytes(1))
    tab.press("u")
  }

  expect countdown(tab) == ["The monarch arrives in 12 moves", "0 made, par 9, 12 hints"]
  for size in [tall_phone, (360, 740), (344, 740), (667, 375)] {
    tab.resize(size.0, size.1)
    expect tab.bounding_box(css(".countdown")).height < 30.0
    expect_in_view(tab, ".countdown > *", size, frames: ".countdown")
  }
}

// The one of a kind's first fifty parties that has the most of something.
fn extreme(kind: Kind, measure: fn(Room) -> F64) -> Party {
  parties = List.filled_by(50, i => Party { kind, number: i + 1 })
  measures = parties.map(party => measure(host(party)).to_int_clamped(-10_000, 10_000))
  parties.max_by(party => measures[party.number - 1]) else panic("there are fifty")
}

// A Ball has the most seats, but a Reception in two rows is wider.
fn widest_party(kind: Kind) -> Party {
  extreme(kind, room => extent(room.hall).x + F64(room.hall.bag.size))
}

fn tallest_party() -> Party {
  extreme(:tea, room => extent(room.hall).y - extent(room.hall).x + F64(room.story.size))
}

fn explanation_size(hall: Hall, seat: Int) -> Int {
  guest = hall.guest(seat) else return 0
  watch_list(hall, guest).size + audience(hall, seat).size
}

test "the widest and the tallest parties fit a phone either way up, and so do their verdicts" {
  set_time_limit(300s)
  parties = [tallest_party(), widest_party(:reception), widest_party(:ball)]
  tab = open_phone()
  for size in [tall_phone, (844, 330), (667, 375)] {
    tab.resize(size.0, size.1)
    for party in parties {
      attend(tab, party)
      expect_in_view(tab, "h1, .seat, .you, .arcade, .countdown", size, frames: ".palace")
      expect_in_view(tab, ".pocket, .controls button", size, frames: ".bar")
      expect tab.bounding_box(in_seat("1", ".target")).width >= 40.0
      follow_hints(tab, party.par())
      expect_in_view(tab, "h1, .seat, .verdict > *", size, frames: ".palace")
      expect_to_fit(tab, size.0)
    }
  }
}

test "the Throne Room's offer of the parties fits a phone either way up" {
  set_time_limit(120s)
  tab = open_phone()
  enter(tab, 12)
  tab.resize(tall_phone.0, tall_phone.1)
  follow_hints(tab, 9)
  for size in [tall_phone, (844, 390), (667, 375)] {
    tab.resize(size.0, size.1)
    expect_in_view(tab, ".verdict > *, .choices button", size, frames: ".bar")
  }
}

test "at 1280 by 600, every seat's explanation is in view at the party with the longest" {
  set_time_limit(120s)
  size = (1280, 600)
  party = extreme(:ball, room => {
    F64(
      List.filled_by(room.hall.seats.size, seat => explanation_size(room.hall, seat)).max() else 0
    )
  })

  tab = open_tab("/")
  tab.resize(size.0, size.1)
  attend(tab, party)
  tab.press("1")
  for seat in host(party).hall.seats {
    tab.hover(seat_at("{seat.mark}"))
    expect tab.count(css(".inspector .audience")) == 1
    expect_in_view(tab, ".inspector > *, .tally", size, frames: "main, aside")
    expect_in_view(tab, ".story, .tip", size, frames: "main, .introduction")
  }
}

test "on a phone, the parties are in reach without scrolling, even from the last room" {
  set_time_limit(120s)
  size = each((320, 568), (360, 740), (844, 330))
  tab = open_phone()
  tab.resize(size.0, size.1)
  enter(tab, 12)
  tab.tap("Room 12 of 12")
  expect_in_view(tab, "[role=tab]", size, frames: "dialog")
  tab.tap("Parties")
  expect_in_view(tab, ".today .party", size, frames: "dialog, .wing")
  expect not tab.overflows_horizontally(css(".wing, .party, form button"))
  tab.tap(css(".today .party:first-child"))
  let_in()
  tab.tap("Copy link")
  expect_to_fit(tab, size.0)

  // A party's moves take two taps too.
  for made in [0, 1] {
    tab.tap(seat_at("2"))
    expect tab.texts(css(".countdown span")) == ["{made} made, par 4"]
  }
}

test "a verdict with the mark fits a phone either way up, and a laptop" {
  set_time_limit(120s)
  tab = open_phone()
  index = each(0, 11)
  enter(tab, index + 1)
  tab.resize(tall_phone.0, tall_phone.1)
  win_unaided(tab, rooms[index])
  expect tab.is_visible("Unaided")
  for size in [tall_phone, (844, 330), (667, 375), (1280, 600)] {
    tab.resize(size.0, size.1)
    expect_in_view(tab, "h1, .seat", size, frames: ".palace")
    expect_in_view(tab, ".portrait, .words > *, .unaided, .choices button", size, frames: ".bar")
  }
}

// Progress in which every room is marked, and so are today's parties and five recent ones.
fn all_marked() -> Text {
  var progress = Progress()
  for room in rooms { progress.record_win(room.card(), room.par, 0) }
  for number in [999_999, 270301] {
    for kind in Kind.all {
      party = Party { kind, number }
      progress.attend(party)
      progress.record_win(party.card(), party.par(), 0)
    }
  }

  json.encode(progress)
}

test "the lists fit as well with every mark as with none" {
  set_time_limit(120s)
  (is_phone, size, wing, shown, count) = each(
    (false, (1280, 600), "Rooms", ".room", 12),
    (false, (1280, 600), "Parties", ".party", 8),
    (true, tall_phone, "Parties", ".party", 8),
    (true, (320, 568), "Parties", ".today .party", 3),
    (true, (844, 330), "Parties", ".today .party", 3),
  )

  tab = if is_phone { open_phone() } else { open_tab("/") }
  tab.resize(size.0, size.1)
  tab.store(:local, "progress", all_marked())
  open_directory(tab)
  tab.click(wing)
  expect tab.count(css("{shown} .unaided")) == count
  expect_in_view(tab, shown, size, frames: "dialog, .wing")
  expect not tab.overflows_horizontally(css(".wing, {shown}"))
}
