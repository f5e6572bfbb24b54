// A move and its round of imitation, taken apart so that the page can show and describe them.
import ./garments { Garment, Slot }
import ./hall { Hall, Move }

// The guest in `seat` copies `garment`.
pub data Imitation { seat: Int, garment: Garment }

// `midway` is the hall after the move, which is the view that everyone decides from.
pub data Turn { before: Hall, move: Move, midway: Hall, imitations: List<Imitation> }

pub fn turn_of(hall: Hall, move: Move) -> Turn {
  require hall.allows(move)

  midway = hall.after_move(move)
  Turn { before: hall, move, imitations: imitations_in(midway), midway }
}

// The guest whom you traded with, if you did, and what they gave you.
pub fn Turn.taken(self) -> (Int, Garment)? {
  :trade(seat, given) = @move else return none
  attire = try @before.attire_at(seat)
  (seat, attire.garment(given.slot))
}

// The seats of the people whom a guest copied.
pub fn Turn.models(self, imitation: Imitation) -> List<Int> {
  guest = @midway.guest(imitation.seat) else return []
  garment = imitation.garment
  guest.watches.filter(seat => @midway.attire_at(seat)?.garment(garment.slot) == some(garment))
}

// All that would change if a round of imitation swept this hall.
pub fn imitations_in(hall: Hall) -> List<Imitation> {
  after = hall.after_imitation()
  var found = List<Imitation>()
  for seat in 0..hall.seats.size {
    (some(now), some(next)) = (hall.guest(seat), after.guest(seat)) else continue
    for slot in Slot.all {
      garment = next.attire.garment(slot)
      if garment != now.attire.garment(slot) { found.push(Imitation { seat, garment }) }
    }
  }

  found
}
