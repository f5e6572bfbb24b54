// Turns a party into a room, by drafting halls until the solver finds that one has the right par.
import random
import ./draft { draft }
import ./game { wins }
import ./hall { Hall, Move }
import ./party { Party }
import ./room { Room }
import ./solver { Solver }
import ./stories { story_of }

// This is far more than any party is known to need.
const most_drafts = 5000

// No party has this number.
const standby_number = 0

// It uses nothing but the kind and the number, so they always give the same room.
pub fn host(party: Party) -> Room {
  claim result.card() == party.card()
  claim is_won_in(result.hall, result.par) and result.hall.after_imitation() == result.hall

  // No number leaves a player waiting for ever, or with no party.
  claim terminates
  claim never panics except [no_standby, "deep recursion"]

  hall = hall_for(party, most_drafts)
  Room { name: party.name(), story: story_of(party), tip: none, par: party.par(), hall }
}

spec fn is_won_in(hall: Hall, moves: Int) -> Bool {
  any line: List<Move> { wins(hall, line) and line.size == moves }
}

// A number that's unlucky in all its drafts gets the standby for its kind and par. There are only
// six of those, and a test makes them all.
fn hall_for(party: Party, drafts: Int) -> Hall {
  find_hall(party, party.number, drafts)
    else find_hall(party, standby_number, most_drafts)
    else no_standby()
}

fn no_standby() -> never { panic("each kind and par has a standby hall") }

fn find_hall(party: Party, number: Int, drafts: Int) -> Hall? {
  claim if result is some(hall) {
    is_won_in(hall, party.par()) and hall.after_imitation() == hall
  }

  par = Int(party.par())
  var rng = random.stream(par, number)
  for _ in 0..drafts {
    hall = draft(edit rng, party.kind) else continue

    // Each fashion costs a move to start, which leaves the last this many more rounds to spread.
    if not is_promising(hall, par - party.kind.unseen) { continue }
    var solver = Solver()
    if solver.solve(hall, par) is some(line) and line.size == par { return hall }
  }

  none
}

// A quick guess that spares the solver most of the halls that can't be won.
fn is_promising(hall: Hall, rounds: Int) -> Bool {
  for seat in 0..hall.seats.size {
    if hall.is_beside_you(seat) and could_sweep(hall, seat, rounds) { return true }
  }

  false
}

// Whether one guest's garment would reach all the others, if you were in every chair at once and
// nobody ever changed back.
fn could_sweep(hall: Hall, first: Int, rounds: Int) -> Bool {
  var wears = List.filled_by(hall.seats.size, seat => seat == first or hall.guest(seat) is none)
  for _ in 0..rounds {
    wears = List.filled_by(wears.size, seat => {
      guest = hall.guest(seat) else return true
      wears[seat] or guest.watches.count(it => wears.get(it) == some(true)) > guest.watches.size / 2
    })
  }

  not wears.has(false)
}
