// Playing by finger: previews, second taps and scrolling.
import random
import test_tabs { BrowserTab, css, open_blank_tab, open_tab, wait }
import ./game { Game }
import ./hall { Move }
import ./palace { rooms }
import ./playing {
  Silence, bag, bubbles, clothes_in, converts, countdown, drawn, has_exactly, in_seat, let_land,
  mark_at, marks, open_phone, seat_at, shows_your_seat, status,
}
import ./speaker { Speaker }
import ./wording { garment_name }

with test_tabs, Speaker = Silence {}

// Taps the seats that have these marks, one straight after another.
fn tap_seats(tab: BrowserTab, seats: Str) {
  for mark in seats.chars { tab.tap(seat_at("{mark}")) }
}

// The mark of the seat that says "Tap again", if one does.
fn marked(tab: BrowserTab) -> Text {
  if tab.count(css(".tap-again")) == 0 { return "" }
  expect tab.texts(css(".tap-again")) == ["Tap again"]
  tab.attribute(css(".tap-again"), "data-tapped") else panic("it has no seat")
}

fn made(tab: BrowserTab) -> Text { countdown(tab)[1].cut(',').0 }

test "a first tap previews a trade, and a second makes it" {
  tab = open_phone()
  tab.tap("Nightcap")
  tap_seats(tab, "D")
  expect made(tab) == "0 made" and marked(tab) == "D"
  expect marks(tab, "[aria-label$='. Tap again']") == "D"
  expect tab.bounding_box(css(".tap-again")).overlaps(tab.bounding_box(in_seat("D", ".rug")))
  expect bubbles(tab).map(it => "{it.mark} {garment_name(it.garment)}")
    == ["A nightcap", "C nightcap"]

  tap_seats(tab, "D")
  let_land()
  expect made(tab) == "1 made" and marked(tab) == ""
  expect tab.texts(css(".tally .count"))[0] == "3 of 5" and bag(tab)[0] == "Top hat"
}

test "a look isn't a first tap, and nor is a tap with another garment or on another seat" {
  tab = open_phone()
  tap_seats(tab, "D")
  expect marked(tab) == ""
    and status(tab) == "The Duke will trade. Pick something from your bag first."
  for garment in ["Nightcap", "Pajamas"] {
    tab.tap(garment)
    tap_seats(tab, "D")
    expect made(tab) == "0 made"
  }

  tap_seats(tab, "2D2")
  expect made(tab) == "0 made" and marked(tab) == "2"
  tap_seats(tab, "2")
  expect made(tab) == "1 made" and marks(tab, "[aria-label^='You,']") == "2"
}

test "a first tap shows all that a mouse does" {
  set_time_limit(120s)
  mark = each("D", "2")
  (phone, desktop) = (open_phone(), open_tab("/"))
  phone.tap("Slippers")
  tap_seats(phone, mark)
  desktop.click("Slippers")
  desktop.hover(seat_at(mark))
  expect drawn(phone, rooms[0].hall) == drawn(desktop, rooms[0].hall)
  expect bubbles(phone) == bubbles(desktop)
  expect phone.texts(css(".inspector")) == desktop.texts(css(".inspector"))
  for part in [".overlay .ghost", ".sightline.idle", ".sightline.watching", ".sightline.audience"] {
    expect phone.count(css(part)) == desktop.count(css(part))
  }
}

test "quick pairs of taps all count while garments are flying" {
  tab = open_phone()
  for garment in ["Nightcap", "Pajamas", "Slippers"] {
    tab.tap(garment)
    tap_seats(tab, "DD")
    expect tab.count(css(".flight")) > 0
  }

  tap_seats(tab, "22")
  let_land()
  expect tab.texts(css(".result")) == ["You took 4 moves and no hints, and par is 4."]
}

test "a garment, Undo, Restart and Hint each end a preview, by a tap or by their keys" {
  set_time_limit(120s)
  (control, key) = each(
    ("Nightcap", "1"),
    ("Pajamas", "2"),
    ("Pajamas", "escape"),
    ("Undo", "u"),
    ("Restart", "r"),
    ("Hint", "h"),
  )

  // Chair 2 offers the same move afterward, whichever it is.
  tab = open_phone()
  tab.tap("Slippers")
  tap_seats(tab, "DD")
  let_land()
  tab.tap("Pajamas")
  tap_seats(tab, "2")
  expect marked(tab) == "2" and tab.count(css(".overlay .ghost")) == 1
  if each(true, false) { tab.press(key) } else { tab.tap(control) }
  expect marked(tab) == "" and tab.count(css(".overlay .ghost")) == 0
  before = made(tab)
  tap_seats(tab, "2")
  expect made(tab) == before and marked(tab) == "2"
}

test "a mouse and the keyboard move at once on a touch screen, even where a finger has just been" {
  tab = open_phone()
  tab.tap("Nightcap")
  tap_seats(tab, "D2")
  tab.click(seat_at("D"))
  expect made(tab) == "1 made" and marked(tab) == ""
  tab.press_in(seat_at("2"), "enter")
  expect made(tab) == "2 made"
}

test "a mouse that points elsewhere takes the preview away, and its mark too" {
  tab = open_phone()
  tap_seats(tab, "2")
  tab.hover(seat_at("B"))
  expect marked(tab) == "" and tab.texts(css(".inspector h3")) == ["The Baroness"]
  tap_seats(tab, "2")
  expect made(tab) == "0 made" and marked(tab) == "2"
}

test "a preview keeps its mark when you come back from another app" {
  tab = open_phone()
  tap_seats(tab, "2")
  for event in ["blur", "focus"] { tab.fire_event(seat_at("2"), event) }
  expect marked(tab) == "2" and tab.count(css(".overlay .ghost")) == 1
}

test "a click that doesn't say it's a finger's is a tap if a finger pressed" {
  tab = open_phone()
  tab.finger_down(seat_at("2"), 20.0, 20.0)
  tab.cancel_touch()
  tab.fire_event(seat_at("2"), "click")
  expect made(tab) == "0 made" and marked(tab) == "2"
}

test "a tap away from the seats ends a preview" {
  tab = open_phone()
  tap_seats(tab, "2")
  tab.tap(css(each(".story", ".wall", ".remarks")))
  expect marked(tab) == "" and tab.is_visible("Reading the room")
}

test "a tap inspects a guest, and picking a garment afterward doesn't dress them" {
  tab = open_blank_tab()
  tab.add_touch_screen()
  tab.visit("/")
  tab.tap(seat_at("D"))
  expect tab.texts(css(".inspector h3")) == ["The Duke"]
  tab.tap("Nightcap")
  expect converts(tab, :hat) == ""
}

// Scrolls down by a finger that starts on this part of the page.
fn swipe_up(tab: BrowserTab, part: Str) {
  tab.finger_down(part, 20.0, 20.0)
  tab.finger_move(part, 20.0, -200.0)
  tab.finger_up()
}

test "on a phone, you can tap a guest and scroll down from the bag to read about them" {
  tab = open_phone()
  tab.tap(seat_at("D"))
  swipe_up(tab, css(".tray"))
  expect tab.texts(css(".inspector h3")) == ["The Duke"]
}

test "scrolling by finger changes nothing on the page, wherever it starts" {
  set_time_limit(120s)
  part = each(css(".wall"), seat_at("D"), seat_at("2"), css(".pocket:nth-of-type(2)"), css(".tray"))
  tab = open_phone()
  tab.tap("Nightcap")
  tab.tap(seat_at("B"))
  (before, top) = (tab.screen(), tab.bounding_box(css("h1")).y)
  swipe_up(tab, part)
  expect tab.bounding_box(css("h1")).y < top - 100.0
  expect tab.screen() == before
}

test "a preview outlasts a scroll, wherever it starts, and the next tap makes its move" {
  set_time_limit(120s)
  part = each(css(".wall"), seat_at("D"), seat_at("2"), css(".tray"))
  tab = open_phone()

  // A mouse has been left where the hall will pass under it.
  tab.hover(css(".countdown"))
  tab.tap("Nightcap")
  tab.tap(seat_at("D"))
  swipe_up(tab, part)
  wait(1s)
  expect tab.is_visible("Tap again") and countdown(tab)[1] == "0 made, par 4"
  tab.tap(seat_at("D"))
  expect countdown(tab)[1] == "1 made, par 4"
}

test "a first tap doesn't move its seat from under the finger, even at the foot of the page" {
  set_time_limit(120s)
  tab = open_phone()
  tab.resize(each(320, 375, 720), 900)
  for _ in 0..2 { swipe_up(tab, css(".tray")) }
  chair = in_seat("2", ".target")
  before = tab.bounding_box(chair)
  expect before.y > 0.0 and tab.bounding_box(css("header")).y < 0.0
  tab.tap(chair)
  expect tab.is_visible("Tap again") and tab.bounding_box(chair) == before
}

// What a finger should have done so far, in the first room.
type Expected {
  games: List<Game> = [rooms[0].new_game()],
  pocket: Int? = none,
  first_tap: Int? = none,
}

fn Expected.game(self) -> read Game { @games[@games.size - 1] }

fn Expected.offered(self, at: Int) -> Move? {
  hall = @game().hall
  move: Move = if hall.is_free(at) { :sit(at) } else { :trade(at, hall.bag[try @pocket]) }
  if @game().allows(move) { move } else { none }
}

fn Expected.tap(edit self, at: Int) {
  move = @offered(at)
  if move is some(chosen) and @first_tap == some(at) {
    var game = copy @game()
    expect game.play(chosen)
    @games.push(game)
    (@pocket, @first_tap) = (none, none)
  } else {
    @first_tap = if move is none { none } else { at }
  }
}

test "in a long run of taps, only a second tap makes a move, and it's the one that was shown" {
  set_time_limit(300s)
  tab = open_phone()
  tab.set_frame_rate(4)
  var rng = random.new(each(0..2)), expected = Expected {}, at = 0, trades = 0
  for _ in 0..150 {
    before = copy expected.game()
    is_playing = before.outcome() == :playing
    match rng.below(12) {
      0..=6 => {
        if rng.below(2) == 0 { at = rng.below(before.hall.seats.size) }
        tap_seats(tab, mark_at(before.hall, at))
        expected.tap(at)
        if expected.game().hall.bag != before.hall.bag { trades += 1 }
      }
      7 | 8 if is_playing => {
        pocket = rng.below(3)
        tab.tap(css(".pocket:nth-of-type({pocket + 1})"))
        expected.pocket = if expected.pocket == some(pocket) { none } else { pocket }
        expected.first_tap = none
      }
      9 if expected.games.size > 1 => {
        tab.tap("Undo")
        expected = Expected { games: expected.games[..expected.games.size - 1] }
      }
      10 if not before.moves.is_empty() => {
        tab.tap("Restart")
        expected = Expected { games: expected.games + [rooms[0].new_game()] }
      }
      else => {}
    }

    // Half of the steps come while garments may be flying.
    (game, first_tap) = (expected.game(), expected.first_tap)
    expect made(tab) == "{game.moves.size} made"
    expect marked(tab) == (first_tap.map(it => mark_at(game.hall, it)) else "")
    if rng.below(2) == 0 { continue }
    let_land()
    shown = first_tap.map(it => game.hall.after_move(expected.offered(it) else panic("no move")))
    expect has_exactly(tab, ".seat .worn", clothes_in(shown else game.hall))
    expect tab.count(css(".overlay .ghost"))
      == Int(shown is some(hall) and hall.your_seat != game.hall.your_seat)
    expect shows_your_seat(tab, game.hall)
  }

  expect trades >= 3
}
