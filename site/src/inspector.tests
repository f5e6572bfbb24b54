import random
import test_tabs { BrowserTab, css, open_tab }
import ./garments { Slot }
import ./hall { Hall }
import ./palace { rooms }
import ./playing { Silence, aim, choose, enter, fidget, give, let_land, seat_at, thinking_of }
import ./solver { legal_moves }
import ./speaker { Speaker }
import ./wording { garment_name }

with test_tabs, Speaker = Silence {}

test "pointing at a guest tells whom they watch, who watches them, and what they'll do" {
  tab = open_tab("/")
  give(tab, "Nightcap", "D")
  tab.hover(seat_at("B"))
  expect tab.texts(css(".inspector :is(h3, p, li)")) == [
    "The Baroness",
    "Watches the Archbishop and the Duke.",
    "Copies the nightcap",
    "No majority: keeps the ermine robe",
    "No majority: keeps the buckled shoes",
    "Watched by the Archbishop.",
  ]
  expect tab.count(css(".sightline.watching")) == 2 and tab.count(css(".sightline.audience")) == 1

  tab.hover(seat_at("A"))
  expect tab.texts(css(".decisions li"))[0] == "Agrees: keeps the nightcap"
  expect tab.count(css(".seen .bedtime")) == 4
  tab.hover(css("h1"))
  expect tab.is_visible("Reading the room")
}

test "after a loss, an explanation says what a guest would have copied" {
  tab = open_tab("/")
  fidget(tab, 6)
  give(tab, "Nightcap", "D")
  tab.hover(seat_at("B"))
  expect tab.texts(css(".inspector :is(h3, p, li)")) == [
    "The Baroness",
    "Watches the Archbishop and the Duke.",
    "Would have copied the nightcap",
    "No majority: keeps the ermine robe",
    "No majority: keeps the buckled shoes",
    "Watched by the Archbishop.",
  ]

  tab.click("Undo")
  tab.click("Nightcap")
  tab.hover(seat_at("D"))
  expect thinking_of(tab, "bedtime") == "AC"
}

// Each line that speaks of copying, from every guest's explanation.
fn copying_lines(tab: BrowserTab, hall: Hall) -> List<Text> {
  hall.seats.filter(seat => seat.guest is not none).flat_map(seat => {
    tab.hover(seat_at("{seat.mark}"))
    tab.texts(css(".inspector li"))
      .filter(line => line.lower_ascii().contains("copie"))
      .map(line => "{seat.mark}: {line}")
  })
}

// A line for each garment that a round would change.
fn changes_in(hall: Hall, verb: Str) -> List<Text> {
  after = hall.after_imitation()
  var lines = List<Text>()
  for i, seat in hall.seats {
    (some(now), some(next)) = (seat.guest, after.guest(i)) else continue
    for slot in Slot.all {
      garment = next.attire.garment(slot)
      if garment != now.attire.garment(slot) {
        lines.push("{seat.mark}: {verb} the {garment_name(garment)}")
      }
    }
  }

  lines
}

test "a guest is said to copy something only while a round is under way or still to come" {
  set_time_limit(300s)
  tab = open_tab("/")
  var rng = random.new(2), rooms_with_regrets = 0
  for index, room in rooms {
    enter(tab, index + 1)
    var game = room.new_game()
    while game.outcome() == :playing {
      let_land()
      is_last = game.moves_left() == 1
      if is_last {
        expect copying_lines(tab, game.hall) == changes_in(game.hall, "Copies")
      }

      moves = legal_moves(game.hall)
      move = moves[rng.below(moves.size)]
      tab.click(aim(tab, game.hall, move))

      // The last round is in the air, and does happen.
      midway = game.hall.after_move(move)
      if is_last {
        expect copying_lines(tab, midway) == changes_in(midway, "Copies")
      }

      expect game.play(move)
    }

    let_land()
    regrets = changes_in(game.hall, "Would have copied")
    expect copying_lines(tab, game.hall) == regrets
    if not regrets.is_empty() { rooms_with_regrets += 1 }
  }

  expect rooms_with_regrets >= 3
}

test "pointing at an empty chair tells who would see you there" {
  tab = open_tab("/")
  tab.hover(seat_at("2"))
  expect tab.texts(css(".inspector :is(h3, p)"))
    == ["Chair 2 after this move", "Watched by nobody."]
  expect tab.count(css(".sightline.idle")) == 2
  choose(tab, "2")
  tab.hover(seat_at("1"))
  expect tab.texts(css(".inspector p")) == ["Watched by the Archbishop and the Countess."]
  expect tab.count(css(".sightline.idle")) == 0
}
