// Finds a shortest way to look ordinary.
//
// Hats, outfits and shoes spread independently, and only compete for your moves. So the search
// works out how many trades each would need by itself, and gives up on a line of play as soon as
// those add up to more than the moves that are left.
import ./game { wins }
import ./garments { Garment, Slot, Style, pajamas }
import ./hall { Guest, Hall, Move, Seat, is_legal }

// More trades than any game has moves.
const impossible = 1000

// Every move that the hall allows, with the trades first.
pub fn legal_moves(hall: Hall) -> List<Move> {
  claim every move in result { is_legal(hall, move) }

  // The search overlooks nothing that a player could do.
  claim every seat: Int {
    if is_legal(hall, :sit(seat)) { result.has(:sit(seat)) }
  }

  claim every seat: Int, garment: Garment {
    if is_legal(hall, :trade(seat, garment)) { result.has(:trade(seat, garment)) }
  }

  spares = Set.of(hall.bag)
  var moves = List<Move>()
  for seat in 0..hall.seats.size {
    invariant has_trades(moves, hall, seat)

    for garment in spares {
      invariant has_trades(moves, hall, seat)

      moves.push(:trade(seat, garment))
    }
  }

  for seat in 0..hall.seats.size {
    invariant has_trades(moves, hall, hall.seats.size)
    invariant every done in 0..seat { moves.has(:sit(done)) }

    moves.push(:sit(seat))
  }

  moves.filter(move => hall.allows(move))
}

spec fn has_trades(moves: [Move], hall: Hall, seats: Int) -> Bool {
  every seat in 0..seats {
    every spare in hall.bag { moves.has(:trade(seat, spare)) }
  }
}

// The halls that one slot can pass through, found as they're needed.
type Chart {
  stops: List<Stop> = [],
  ids: Map<Key, Int> = Map(),
  needs: Map<(Int, Int), Int> = Map(),
}
  // Every id is a stop's, and no count of trades is more than `impossible`.
  claim every _, id in @ids { 0 <= id < @stops.size }
  claim every stop in @stops {
    every exit in stop.exits { 0 <= exit.to < @stops.size }
  }
  claim every _, trades in @needs { 0 <= trades <= impossible }

type Stop { hall: Hall, is_ordinary: Bool, exits: List<Exit> = [] }
type Exit { to: Int, trades: u8 }

// A solver remembers what it has found, so it's good for only one seating plan.
pub type Solver { chart: Chart = Chart {}, dead_ends: Set<(Key, Int)> = Set() }

pub fn Solver.new() -> Solver { Solver {} }

// A shortest list of moves that ends with you looking ordinary, if there's one within `limit`.
pub fn Solver.solve(edit self, hall: Hall, limit: Size) -> List<Move>? {
  claim if result is some(moves) { wins(hall, moves) and moves.size <= limit }

  for length in 0..=limit {
    if @search(hall, length) is some(moves) { return moves }
  }

  none
}

fn Solver.search(edit self, hall: Hall, moves_left: Size) -> List<Move>? {
  claim if result is some(moves) { wins(hall, moves) and moves.size <= moves_left }

  if hall.is_ordinary() { return some([]) }
  if moves_left == 0 or @least_trades(hall, moves_left) > moves_left { return none }
  position = (key_of(hall), moves_left)
  if @dead_ends.has(position) { return none }

  for move in legal_moves(hall) {
    next = hall.after_move(move).after_imitation()
    if @search(next, moves_left - 1) is some(rest) { return [move] + rest }
  }

  @dead_ends.add(position)
  none
}

fn Solver.least_trades(edit self, hall: Hall, rounds: Size) -> Int {
  var total = 0
  for slot in Slot.all {
    stop = @chart.id_of(isolate(hall, slot))
    total += @chart.least_trades(stop, rounds)
  }

  total
}

// The fewest trades that make a stop's hall ordinary within so many rounds.
fn Chart.least_trades(edit self, stop: Int, rounds: Size) -> Int {
  require 0 <= stop < @stops.size
  claim 0 <= result <= impossible and @stops.size >= old @stops.size
  decreases rounds

  if @stops[stop].is_ordinary { return 0 }
  if rounds == 0 { return impossible }
  if @needs.get((stop, rounds)) is some(known) { return known }

  if @stops[stop].exits.is_empty() { @explore(stop) }
  var least = impossible
  for exit in copy @stops[stop].exits {
    // An exit can't do better if its own trade already costs as much as the best so far.
    if exit.trades < least {
      least = min(least, exit.trades + @least_trades(exit.to, rounds - 1))
    }
  }

  @needs[(stop, rounds)] = least
  least
}

fn Chart.explore(edit self, stop: Int) {
  require 0 <= stop < @stops.size
  claim @stops.size >= old @stops.size

  hall = copy @stops[stop].hall

  // While you trade in another slot, this one has a round to itself.
  var exits: List<Exit> = [Exit { to: @id_of(hall.after_imitation()), trades: 0 }]
  for move in legal_moves(hall) {
    invariant every exit in exits { 0 <= exit.to < @stops.size }

    to = @id_of(hall.after_move(move).after_imitation())
    exits.push(Exit { to, trades: if move is :trade(_, _) { 1 } else { 0 } })
  }

  @stops[stop].exits = exits.sorted_by(exit => exit.trades)
}

fn Chart.id_of(edit self, take hall: Hall) -> Int {
  claim 0 <= result < @stops.size and @stops.size >= old @stops.size

  key = key_of(hall)
  if @ids.get(key) is some(id) { return id }
  @ids[key] = @stops.size
  @stops.push(Stop { is_ordinary: hall.is_ordinary(), hall })
  @stops.size - 1
}

// The same hall, as if only this slot were still to be won.
fn isolate(hall: Hall, slot: Slot) -> Hall {
  seats = hall.seats.map(seat => {
    guest = seat.guest.map(it => Guest { ..it, attire: pajamas.wearing(it.attire.garment(slot)) })
    Seat { ..seat, guest }
  })

  Hall(seats, hall.your_seat, hall.bag.filter(garment => garment.slot == slot))
}

// All that can differ between two halls with one seating plan, in a form that's quick to look up.
type Key = List<Int>

fn key_of(hall: Hall) -> Key {
  var key: List<Int> = [hall.your_seat]
  for seat in hall.seats {
    if seat.guest is some(guest) {
      key.push(Int(guest.attire.hat) * 16 + Int(guest.attire.outfit) * 4 + Int(guest.attire.shoes))
    }
  }

  key + hall.bag.map(garment => Int(garment.slot) * 4 + Int(garment.style)).sorted()
}
