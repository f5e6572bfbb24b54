import random
import test_tabs { BrowserTab, css, open_tab }
import ./garments { Slot }
import ./palace { rooms }
import ./playing {
  Silence, Worn, aim, bag, bubbles, choose, converts, countdown, drawn, enter, give, let_land,
  seat_at, status, thinking_of,
}
import ./solver { legal_moves }
import ./speaker { Speaker }
import ./wording { garment_name }

with test_tabs, Speaker = Silence {}

fn described(thoughts: [Worn]) -> List<Text> {
  thoughts.map(it => "{it.mark} {garment_name(it.garment)}")
}

test "the bubbles foretell a trade, which isn't made until you click" {
  tab = open_tab("/")
  tab.click("Nightcap")
  tab.hover(seat_at("D"))
  expect thinking_of(tab, "bedtime") == "AC" and converts(tab, :hat) == "D"
  tab.hover(css("h1"))
  expect thinking_of(tab, "bedtime") == "" and converts(tab, :hat) == ""
  expect bag(tab)[0] == "Nightcap" and countdown(tab)[1] == "0 made, par 4"

  choose(tab, "D")
  expect converts(tab, :hat) == "ACD" and thinking_of(tab, "bedtime") == "BE"
}

test "picking by key keeps the preview of the guest under the pointer" {
  tab = open_tab("/")
  tab.hover(seat_at("D"))
  tab.press("1")
  expect thinking_of(tab, "bedtime") == "AC"
}

test "the bubbles show outfits and shoes too" {
  tab = open_tab("/")
  give(tab, "Pajamas", "D")
  tab.click("Slippers")
  tab.hover(seat_at("D"))
  expect described(bubbles(tab)) == ["A slippers", "B pajamas", "C slippers", "E pajamas"]
}

// The second sentence of a report, as in "2 guests copy the slippers and 1 copies the coronet."
fn reported_copies(tab: BrowserTab) -> List<Text> {
  reaction = status(tab).cut_text(". ").1 else panic("a report has two sentences")
  if reaction == "Nobody copies anything." { return [] }
  parts = reaction.replace(".", "").replace(" and ", ", ").split_text(", ")
  parts.map(part => "{part.cut(' ').0} {part.cut_text(" the ").1 else ""}").sorted()
}

fn counted(changes: [Worn]) -> List<Text> {
  counts = changes.map(change => {
    "{changes.count(it => it.garment == change.garment)} {garment_name(change.garment)}"
  })

  Set.of(counts).keys().sorted()
}

test "in every room, the bubbles and the report give just what the round is seen to change" {
  set_time_limit(300s)
  tab = open_tab("/")
  var rng = random.new(1), rounds = List<List<Worn>>()
  for index, room in rooms {
    enter(tab, index + 1)
    var game = room.new_game()

    // The verdict takes the place of the last move's report.
    for _ in 1..room.par {
      moves = legal_moves(game.hall)
      move = moves[rng.below(moves.size)]
      seat = aim(tab, game.hall, move)
      (foretold, midway) = (bubbles(tab), drawn(tab, room.hall))
      tab.click(seat)
      let_land()
      changes = drawn(tab, room.hall).filter(it => not midway.has(it))
      expect foretold == changes
      expect reported_copies(tab) == counted(changes)
      expect game.play(move)
      rounds.push(changes)
    }
  }

  // Every kind of bubble has to come up for the comparison to mean much.
  for slot in Slot.all {
    for is_yours in [true, false] {
      expect rounds.any(changes => {
        changes.any(it => it.garment.slot == slot and (it.garment.style == :bedtime) == is_yours)
      })
    }
  }

  expect rounds.any(changes => Set.of(changes.map(it => it.mark)).size < changes.size)
  expect rounds.any(changes => changes.is_empty())
}
