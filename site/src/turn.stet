// A move and its round of imitation, taken apart so that the page can show and describe them.
import ./garments { Garment, Slot }
import ./hall { Hall, Move }

// The guest in `seat` copies `garment`.
pub data Imitation { seat: Int, garment: Garment }

// `midway` is the hall after the move, which is the view that everyone decides from.
pub data Turn { before: Hall, move: Move, midway: Hall, imitations: List<Imitation> }

pub fn turn_of(hall: Hall, move: Move) -> Turn {
  require hall.allows(move)
  claim result.before == hall and result.move == move and result.midway == hall.after_move(move)
  claim lists_changes(result.imitations, result.midway, result.midway.after_imitation())

  midway = hall.after_move(move)
  Turn { before: hall, move, imitations: imitations_in(midway), midway }
}

// The guest whom you traded with, if you did, and what they gave you.
pub fn Turn.taken(self) -> (Int, Garment)? {
  claim if @move is :sit(_) { result is none }
  claim if @move is :trade(seat, given) and @before.guest(seat) is some(guest) {
    result == some((seat, guest.attire.garment(given.slot)))
  }

  :trade(seat, given) = @move else return none
  attire = try @before.attire_at(seat)
  (seat, attire.garment(given.slot))
}

// The seats of the people whom a guest copied.
pub fn Turn.models(self, imitation: Imitation) -> List<Int> {
  guest = @midway.guest(imitation.seat) else return []
  garment = imitation.garment
  guest.watches.filter(seat => @midway.attire_at(seat)?.garment(garment.slot) == some(garment))
}

// All that would change if a round of imitation swept this hall.
pub fn imitations_in(hall: Hall) -> List<Imitation> {
  claim lists_changes(result, hall, hall.after_imitation())

  after = hall.after_imitation()
  var found = List<Imitation>()
  for seat in 0..hall.seats.size {
    invariant every it: Imitation {
      found.count_of(it) == if it.seat < seat and is_change(it, hall, after) { 1 } else { 0 }
    }

    (some(now), some(next)) = (hall.guest(seat), after.guest(seat)) else continue
    for at, slot in Slot.all {
      invariant every it: Imitation {
        is_done = it.seat < seat or (it.seat == seat and Slot.all[..at].has(it.garment.slot))
        found.count_of(it) == if is_done and is_change(it, hall, after) { 1 } else { 0 }
      }

      garment = next.attire.garment(slot)
      if garment != now.attire.garment(slot) { found.push(Imitation { seat, garment }) }
    }
  }

  found
}

// Each garment that a guest has put on is listed just once, and nothing else is.
spec fn lists_changes(imitations: [Imitation], before: Hall, after: Hall) -> Bool {
  every imitation: Imitation {
    imitations.count_of(imitation) == if is_change(imitation, before, after) { 1 } else { 0 }
  }
}

spec fn is_change(imitation: Imitation, before: Hall, after: Hall) -> Bool {
  Garment { slot, style } = imitation.garment
  before.guest(imitation.seat) is some(was)
    and after.guest(imitation.seat) is some(now)
    and was.attire.style(slot) != style
    and now.attire.style(slot) == style
}

// What goes in one guest's bubble.
pub fn copied_by(imitations: [Imitation], seat: Int) -> List<Garment> {
  claim every garment: Garment {
    result.count_of(garment) == imitations.count_of(Imitation { seat, garment })
  }

  imitations.filter(it => it.seat == seat).map(it => it.garment)
}

// How many guests copy each garment, in the order that the garments first come up.
pub fn copy_counts(imitations: [Imitation]) -> Map<Garment, Int> {
  claim every garment: Garment {
    (result.get(garment) else 0) == imitations.count(it => it.garment == garment)
  }

  // A garment that nobody copies isn't mentioned.
  claim every _, count in result { count > 0 }

  var counts = Map<Garment, Int>()
  for imitation in imitations { counts.get_or_insert(imitation.garment, 0) += 1 }
  counts
}
