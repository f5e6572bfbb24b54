import random
import ./helpers { nightcap, small_hall, trade }
import ./plan { invite, lay_out }

test "the solver finds the shortest way, and none if there's no time for it" {
  hall = small_hall()
  var solver = Solver()
  moves = solver.solve(hall, 5) else panic("the small hall can be won")
  expect moves.size == 2 and moves[0] == trade(hall, 'A', nightcap)
  expect solver.solve(hall, 1) is none
}

// Four guests who are dressed at random, and each watch two others and perhaps a chair.
fn random_hall(seed: Int) -> Hall {
  var rng = random.new(seed)
  guests = "ABCD".bytes.map(mark => {
    others = "ABCD".bytes.filter(other => other != mark)
    watches = (rng.sample(others, 2) + rng.sample("12".bytes, rng.below(2))).utf8_lossy()
    worn = List.filled_by(3, _ => Style.all[rng.below(Style.all.size)])
    invite(Char(mark), worn[0], worn[1], worn[2], watches)
  })

  bag = Slot.all.map(slot => pajamas.garment(slot)) + [nightcap]
  lay_out(["1 A B", " C D 2"], '1', guests, bag)
}

// Tries every move that could be written, with no shortcuts.
fn fewest_moves(start: Hall, limit: Int) -> Int? {
  var halls = Set.of([start])
  for length in 0..=limit {
    var next = Set<Hall>()
    for hall in halls {
      if hall.is_ordinary() { return length }
      if length == limit { continue }
      for seat in 0..hall.seats.size {
        for move in hall.bag.map(garment => Move.trade(seat, garment)) + [Move.sit(seat)] {
          if hall.allows(move) { next.add(hall.after_move(move).after_imitation()) }
        }
      }
    }

    halls = next
  }

  none
}

test "the solver agrees with a plain search of every move" {
  set_time_limit(120s)
  var won = 0
  for seed in 0..40 {
    var hall = random_hall(seed), solver = Solver()
    found = solver.solve(hall, 5)
    expect found.map(moves => moves.size) == fewest_moves(hall, 5)
    moves = found else continue
    for move in moves { hall = hall.after_move(move).after_imitation() }
    expect hall.is_ordinary()
    won += 1
  }

  // Both answers have to come up for the comparison to mean much.
  expect 5 <= won <= 35
}
