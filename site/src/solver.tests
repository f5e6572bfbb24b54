import random
import ./game { Game, is_won_by }
import ./helpers { nightcap, small_hall, trade }
import ./model { plain_par }
import ./plan { invite, lay_out }

test "the solver finds the shortest way, and none if there's no time for it" {
  hall = small_hall()
  var solver = Solver()
  moves = solver.solve(hall, 5) else panic("the small hall can be won")
  expect moves.size == 2 and moves[0] == trade(hall, 'A', nightcap)
  expect solver.solve(hall, 1) is none
}

// Four guests who are dressed at random, and each watch two others and perhaps a chair.
fn random_hall(seed: Int) -> Hall {
  var rng = random.new(seed)
  guests = "ABCD".bytes.map(mark => {
    others = "ABCD".bytes.filter(other => other != mark)
    watches = (rng.sample(others, 2) + rng.sample("12".bytes, rng.below(2))).utf8_lossy()
    worn = List.filled_by(3, _ => Style.all[rng.below(Style.all.size)])
    invite(Char(mark), worn[0], worn[1], worn[2], watches)
  })

  bag = Slot.all.map(slot => pajamas.garment(slot)) + [nightcap]
  lay_out(["1 A B", " C D 2"], '1', guests, bag)
}

// Tries every move that could be written, with no shortcuts.
fn fewest_moves(start: Hall, limit: Int) -> Int? {
  var halls = Set.of([start])
  for length in 0..=limit {
    var next = Set<Hall>()
    for hall in halls {
      if hall.is_ordinary() { return length }
      if length == limit { continue }
      for seat in 0..hall.seats.size {
        for move in hall.bag.map(garment => Move.trade(seat, garment)) + [Move.sit(seat)] {
          if hall.allows(move) { next.add(hall.after_move(move).after_imitation()) }
        }
      }
    }

    halls = next
  }

  none
}

test "the solver agrees with a plain search of every move" {
  set_time_limit(120s)
  var won = 0
  for seed in 0..40 {
    var hall = random_hall(seed), solver = Solver()
    found = solver.solve(hall, 5)
    expect found.map(moves => moves.size) == fewest_moves(hall, 5)
    expect found.map(moves => moves.size) == plain_par(hall, 5)
    moves = found else continue
    for move in moves { hall = hall.after_move(move).after_imitation() }
    expect hall.is_ordinary()
    won += 1
  }

  // Both answers have to come up for the comparison to mean much.
  expect 5 <= won <= 35
}

// Six to ten guests, who each watch one to four seats nearby. Some slots are nearly won already,
// and the bag may have twins, court garments, or nothing for a slot.
fn crowded_hall(edit rng: random.Rng) -> Hall {
  rows = [
    [" 1 A B", "C D E 2", " F 3"],
    [" A B C", "D E 1 F", " 2 G H"],
    [" A B 1 C", "D E F G H", " I 2 3 J"],
  ][rng.below(3)]
  seats = lay_out(rows, '1', [], []).seats
  share_converted = List.filled_by(3, _ => [0.0, 0.5, 0.8][rng.below(3)])
  guests = seats.filter(seat => not seat.mark.is_digit()).map(seat => {
    nearby = seats.filter(other => other.place.touches(seat.place)).map(other => "{other.mark}")
    watches = rng.sample(nearby, min(1 + rng.below(4), nearby.size)).join("")
    worn = share_converted.map(share => if rng.chance(share) {
      Style.bedtime
    } else {
      Style.all[1 + rng.below(3)]
    })

    invite(seat.mark, worn[0], worn[1], worn[2], watches)
  })

  bag = List.filled_by(3 + rng.below(4), _ => {
    Garment {
      slot: Slot.all[rng.below(3)],
      style: if rng.chance(0.7) { :bedtime } else { Style.all[1 + rng.below(3)] },
    }
  })

  lay_out(rows, '1', guests, bag)
}

test "the solver agrees with the model on crowded halls, long games and mixed bags" {
  set_time_limit(300s)
  var rng = random.new(1), lengths = List<Int?>(), court_trades = 0
  for _ in 0..200 {
    hall = crowded_hall(edit rng)
    var solver = Solver()
    found = solver.solve(hall, 7)
    expect found.map(moves => moves.size) == plain_par(hall, 7)
    lengths.push(found.map(moves => moves.size))
    moves = found else continue
    expect is_won_by(Game(hall, 7), moves)
    if moves.any(move => move is :trade(_, given) and given.style != :bedtime) { court_trades += 1 }
  }

  // Each kind of answer has to come up for the comparison to mean much.
  expect lengths.has(none) and lengths.has(some(7)) and court_trades >= 5
}

// If two halls shared a key, the solver could take one for a dead end because the other was.
test "a key tells apart any two chairs, attires or bags, but not the order of a bag" {
  garments = Slot.all.flat_map(slot => Style.all.map(style => Garment { slot, style }))
  var keys = Set<Key>(), halls = 0
  for chair in ['1', '2'] {
    for hat in Style.all {
      for outfit in Style.all {
        for shoes in Style.all {
          guests = [invite('A', hat, outfit, shoes, "B"), invite('B', :noble, :noble, :noble, "A")]
          for i, first in garments {
            for second in garments[i..] {
              key = key_of(lay_out(["1 A B 2"], chair, guests, [first, second]))
              expect key == key_of(lay_out(["1 A B 2"], chair, guests, [second, first]))
              keys.add(key)
              halls += 1
            }
          }
        }
      }
    }
  }

  expect keys.size == halls
}
