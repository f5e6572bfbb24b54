// Finds a shortest way to look ordinary.
//
// Hats, outfits and shoes spread independently, and only compete for your moves. So the search
// works out how many trades each would need by itself, and gives up on a line of play as soon as
// those add up to more than the moves that are left.
import ./game { wins }
import ./garments { Garment, Slot, Style, pajamas }
import ./hall { Guest, Hall, Move, Seat, is_legal }

// Every move that the hall allows, with the trades first.
pub fn legal_moves(hall: Hall) -> List<Move> {
  claim every move in result { is_legal(hall, move) }

  // The search overlooks nothing that a player could do.
  claim every seat: Int {
    if is_legal(hall, :sit(seat)) { result.has(:sit(seat)) }
  }

  claim every seat: Int, garment: Garment {
    if is_legal(hall, :trade(seat, garment)) { result.has(:trade(seat, garment)) }
  }

  spares = Set.of(hall.bag)
  var moves = List<Move>()
  for seat in 0..hall.seats.size {
    invariant has_trades(moves, hall, seat)

    for garment in spares {
      invariant has_trades(moves, hall, seat)

      moves.push(:trade(seat, garment))
    }
  }

  for seat in 0..hall.seats.size {
    invariant has_trades(moves, hall, hall.seats.size)
    invariant every done in 0..seat { moves.has(:sit(done)) }

    moves.push(:sit(seat))
  }

  moves.filter(move => hall.allows(move))
}

spec fn has_trades(moves: [Move], hall: Hall, seats: Int) -> Bool {
  every seat in 0..seats {
    every spare in hall.bag { moves.has(:trade(seat, spare)) }
  }
}

// The halls that one slot can pass through, found as they're needed.
type Chart {
  stops: List<Stop> = [],
  ids: Map<Key, Int> = Map(),
  answers: Map<(Int, Int, Int), Bool> = Map(),
}
  // Every id is a stop's.
  claim every _, id in @ids { 0 <= id < @stops.size }
  claim every stop in @stops {
    every exit in stop.exits { 0 <= exit.to < @stops.size }
  }

type Stop { hall: Hall, is_ordinary: Bool, exits: List<Exit> = [] }
type Exit { to: Int, trades: u8 }

// A solver remembers what it has found, so it's good for only one seating plan.
pub type Solver { chart: Chart = Chart {}, dead_ends: Set<(Key, Int)> = Set() }

pub fn Solver.new() -> Solver { Solver {} }

// A shortest list of moves that ends with you looking ordinary, if there's one within `limit`.
pub fn Solver.solve(edit self, hall: Hall, limit: Size) -> List<Move>? {
  claim if result is some(moves) { wins(hall, moves) and moves.size <= limit }

  for length in 0..=limit {
    if @search(hall, length) is some(moves) { return moves }
  }

  none
}

fn Solver.search(edit self, hall: Hall, moves_left: Size) -> List<Move>? {
  claim if result is some(moves) { wins(hall, moves) and moves.size <= moves_left }

  if hall.is_ordinary() { return some([]) }
  position = (key_of(hall), moves_left)
  if moves_left == 0 or @dead_ends.has(position) { return none }

  if @has_time(hall, moves_left) {
    for move in legal_moves(hall) {
      next = hall.after_move(move).after_imitation()
      if @search(next, moves_left - 1) is some(rest) { return [move] + rest }
    }
  }

  @dead_ends.add(position)
  none
}

// Whether the trades that each slot would need by itself fit into so many rounds. The slots are
// allowed one more at a time, since it's the lines with many trades that are costly to search.
fn Solver.has_time(edit self, hall: Hall, rounds: Size) -> Bool {
  var unmet = List<Int>()
  for slot in Slot.all { unmet.push(@chart.id_of(isolate(hall, slot))) }

  var spare: Size = rounds
  for trades in 0..=rounds {
    var needy = List<Int>()
    for stop in unmet {
      if not @chart.can_win(stop, rounds, trades) { needy.push(stop) }
    }

    if needy.size > spare { return false }
    spare -= needy.size
    unmet = needy
  }

  unmet.is_empty()
}

// Whether so many trades can make a stop's hall ordinary within so many rounds.
fn Chart.can_win(edit self, stop: Int, rounds: Size, trades: Size) -> Bool {
  require 0 <= stop < @stops.size
  claim @stops.size >= old @stops.size
  decreases rounds

  if @stops[stop].is_ordinary { return true }
  if rounds == 0 { return false }
  question = (stop, Int(rounds), Int(min(trades, rounds)))
  if @answers.get(question) is some(known) { return known }

  if @stops[stop].exits.is_empty() { @explore(stop) }
  var answer = false
  for exit in copy @stops[stop].exits {
    answer = exit.trades <= trades and @can_win(exit.to, rounds - 1, trades - exit.trades)
    if answer { break }
  }

  @answers[question] = answer
  answer
}

fn Chart.explore(edit self, stop: Int) {
  require 0 <= stop < @stops.size
  claim @stops.size >= old @stops.size

  hall = copy @stops[stop].hall

  // While you trade in another slot, this one has a round to itself.
  var exits: List<Exit> = [Exit { to: @id_of(hall.after_imitation()), trades: 0 }]
  for move in legal_moves(hall) {
    invariant every exit in exits { 0 <= exit.to < @stops.size }

    to = @id_of(hall.after_move(move).after_imitation())
    exits.push(Exit { to, trades: if move is :trade(_, _) { 1 } else { 0 } })
  }

  @stops[stop].exits = exits.sorted_by(exit => exit.trades)
}

fn Chart.id_of(edit self, take hall: Hall) -> Int {
  claim 0 <= result < @stops.size and @stops.size >= old @stops.size

  key = key_of(hall)
  if @ids.get(key) is some(id) { return id }
  @ids[key] = @stops.size
  @stops.push(Stop { is_ordinary: hall.is_ordinary(), hall })
  @stops.size - 1
}

// The same hall, as if only this slot were still to be won.
fn isolate(hall: Hall, slot: Slot) -> Hall {
  seats = hall.seats.map(seat => {
    guest = seat.guest.map(it => Guest { ..it, attire: pajamas.wearing(it.attire.garment(slot)) })
    Seat { ..seat, guest }
  })

  Hall(seats, hall.your_seat, hall.bag.filter(garment => garment.slot == slot))
}

// All that can differ between two halls with one seating plan, in a form that's quick to look up.
type Key = List<Int>

fn key_of(hall: Hall) -> Key {
  var key: List<Int> = [hall.your_seat]
  for seat in hall.seats {
    if seat.guest is some(guest) {
      key.push(Int(guest.attire.hat) * 16 + Int(guest.attire.outfit) * 4 + Int(guest.attire.shoes))
    }
  }

  key + hall.bag.map(garment => Int(garment.slot) * 4 + Int(garment.style)).sorted()
}
