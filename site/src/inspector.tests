import random
import test_tabs { BrowserTab, css, open_blank_tab, open_tab, wait }
import ./garments { Slot }
import ./hall { Hall }
import ./palace { rooms }
import ./playing { Silence, aim, bag, choose, converts, countdown, enter, fidget, give, in_seat, let_land, open_phone, seat_at }
import ./solver { legal_moves }
import ./speaker { Speaker }
import ./wording { garment_name }

with test_tabs, Speaker = Silence {}

// The guests whose bubbles hold a hat of this style.
fn thinking_of(tab: BrowserTab, style: Str) -> Text {
  thought = "[data-slot=hat][data-style={style}]"
  "ABCDE".bytes
    .filter(mark => tab.count(css("[data-thinker={Char(mark)}] {thought}")) > 0)
    .utf8_lossy()
}

test "pointing at a guest tells whom they watch, who watches them, and what they'll do" {
  tab = open_tab("/")
  give(tab, "Nightcap", "D")
  tab.hover(seat_at("B"))
  expect tab.texts(css(".inspector :is(h3, p, li)")) == [
    "The Baroness",
    "Watches the Archbishop and the Duke.",
    "Copies the nightcap",
    "No majority: keeps the ermine robe",
    "No majority: keeps the buckled shoes",
    "Watched by the Archbishop.",
  ]
  expect tab.count(css(".sightline.watching")) == 2 and tab.count(css(".sightline.audience")) == 1

  tab.hover(seat_at("A"))
  expect tab.texts(css(".decisions li"))[0] == "Agrees: keeps the nightcap"
  expect tab.count(css(".seen .bedtime")) == 4
  tab.hover(css("h1"))
  expect tab.is_visible("Reading the room")
}

test "after a loss, an explanation says what a guest would have copied" {
  tab = open_tab("/")
  fidget(tab, 6)
  give(tab, "Nightcap", "D")
  tab.hover(seat_at("B"))
  expect tab.texts(css(".inspector :is(h3, p, li)")) == [
    "The Baroness",
    "Watches the Archbishop and the Duke.",
    "Would have copied the nightcap",
    "No majority: keeps the ermine robe",
    "No majority: keeps the buckled shoes",
    "Watched by the Archbishop.",
  ]

  tab.click("Undo")
  tab.click("Nightcap")
  tab.hover(seat_at("D"))
  expect thinking_of(tab, "bedtime") == "AC"
}

// Each line that speaks of copying, from every guest's explanation.
fn copying_lines(tab: BrowserTab, hall: Hall) -> List<Text> {
  hall.seats.filter(seat => seat.guest is not none).flat_map(seat => {
    tab.hover(seat_at("{seat.mark}"))
    tab.texts(css(".inspector li"))
      .filter(line => line.lower_ascii().contains("copie"))
      .map(line => "{seat.mark}: {line}")
  })
}

// A line for each garment that a round would change.
fn changes_in(hall: Hall, verb: Str) -> List<Text> {
  after = hall.after_imitation()
  var lines = List<Text>()
  for i, seat in hall.seats {
    (some(now), some(next)) = (seat.guest, after.guest(i)) else continue
    for slot in Slot.all {
      garment = next.attire.garment(slot)
      if garment != now.attire.garment(slot) {
        lines.push("{seat.mark}: {verb} the {garment_name(garment)}")
      }
    }
  }

  lines
}

test "a guest is said to copy something only while a round is under way or still to come" {
  set_time_limit(300s)
  tab = open_tab("/")
  var rng = random.new(2), rooms_with_regrets = 0
  for index, room in rooms {
    enter(tab, index + 1)
    var game = room.new_game()
    while game.outcome() == :playing {
      let_land()
      is_last = game.moves_left() == 1
      if is_last {
        expect copying_lines(tab, game.hall) == changes_in(game.hall, "Copies")
      }

      moves = legal_moves(game.hall)
      move = moves[rng.below(moves.size)]
      tab.click(aim(tab, game.hall, move))

      // The last round is in the air, and does happen.
      midway = game.hall.after_move(move)
      if is_last {
        expect copying_lines(tab, midway) == changes_in(midway, "Copies")
      }

      expect game.play(move)
    }

    let_land()
    regrets = changes_in(game.hall, "Would have copied")
    expect copying_lines(tab, game.hall) == regrets
    if not regrets.is_empty() { rooms_with_regrets += 1 }
  }

  expect rooms_with_regrets >= 3
}

test "the bubbles foretell a trade, which isn't made until you click" {
  tab = open_tab("/")
  tab.click("Nightcap")
  tab.hover(seat_at("D"))
  expect thinking_of(tab, "bedtime") == "AC" and converts(tab, :hat) == "D"
  tab.hover(css("h1"))
  expect thinking_of(tab, "bedtime") == "" and converts(tab, :hat) == ""
  expect bag(tab)[0] == "Nightcap" and countdown(tab)[1] == "0 made, par 4"

  choose(tab, "D")
  expect converts(tab, :hat) == "ACD" and thinking_of(tab, "bedtime") == "BE"
}

test "pointing at an empty chair tells who would see you there" {
  tab = open_tab("/")
  tab.hover(seat_at("2"))
  expect tab.texts(css(".inspector :is(h3, p)"))
    == ["Chair 2 after this move", "Watched by nobody."]
  expect tab.count(css(".sightline.idle")) == 2
  choose(tab, "2")
  tab.hover(seat_at("1"))
  expect tab.texts(css(".inspector p")) == ["Watched by the Archbishop and the Countess."]
  expect tab.count(css(".sightline.idle")) == 0
}

test "a tap inspects a guest, and picking a garment afterward doesn't dress them" {
  tab = open_blank_tab()
  tab.add_touch_screen()
  tab.visit("/")
  tab.tap(seat_at("D"))
  expect tab.texts(css(".inspector h3")) == ["The Duke"]
  tab.tap("Nightcap")
  expect converts(tab, :hat) == ""
}

// Scrolls down by a finger that starts on this part of the page.
fn swipe_up(tab: BrowserTab, part: Str) {
  tab.finger_down(part, 20.0, 20.0)
  tab.finger_move(part, 20.0, -200.0)
  tab.finger_up()
}

test "on a phone, you can tap a guest and scroll down from the bag to read about them" {
  tab = open_phone()
  tab.tap(seat_at("D"))
  swipe_up(tab, css(".tray"))
  expect tab.texts(css(".inspector h3")) == ["The Duke"]
}

test "scrolling by finger changes nothing on the page, wherever it starts" {
  set_time_limit(120s)
  part = each(css(".wall"), seat_at("D"), seat_at("2"), css(".pocket:nth-of-type(2)"), css(".tray"))
  tab = open_phone()
  tab.tap("Nightcap")
  tab.tap(seat_at("B"))
  (before, top) = (tab.screen(), tab.bounding_box(css("h1")).y)
  swipe_up(tab, part)
  expect tab.bounding_box(css("h1")).y < top - 100.0
  expect tab.screen() == before
}

test "a preview outlasts a scroll, wherever it starts, and the next tap makes its move" {
  set_time_limit(120s)
  part = each(css(".wall"), seat_at("D"), seat_at("2"), css(".tray"))
  tab = open_phone()

  // A mouse has been left where the hall will pass under it.
  tab.hover(css(".countdown"))
  tab.tap("Nightcap")
  tab.tap(seat_at("D"))
  swipe_up(tab, part)
  wait(1s)
  expect tab.is_visible("Tap again") and countdown(tab)[1] == "0 made, par 4"
  tab.tap(seat_at("D"))
  expect countdown(tab)[1] == "1 made, par 4"
}

test "a first tap doesn't move its seat from under the finger, even at the foot of the page" {
  set_time_limit(120s)
  tab = open_phone()
  tab.resize(each(320, 375, 720), 900)
  for _ in 0..2 { swipe_up(tab, css(".tray")) }
  chair = in_seat("2", ".target")
  before = tab.bounding_box(chair)
  expect before.y > 0.0 and tab.bounding_box(css("header")).y < 0.0
  tab.tap(chair)
  expect tab.is_visible("Tap again") and tab.bounding_box(chair) == before
}

test "picking by key keeps the preview of the guest under the pointer" {
  tab = open_tab("/")
  tab.hover(seat_at("D"))
  tab.press("1")
  expect thinking_of(tab, "bedtime") == "AC"
}
