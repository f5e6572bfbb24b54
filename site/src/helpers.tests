import ./garments { Garment, Slot }
import ./hall { Hall, Move }
import ./party { Party, PartyNumber }
import ./plan { invite, lay_out, seat_marked }

pub const nightcap = Garment { slot: :hat, style: :bedtime }
pub const coronet = Garment { slot: :hat, style: :noble }

pub fn tea(number: PartyNumber) -> Party { Party { kind: :tea, number } }

// One style's initial for each guest, in the order of the plan.
pub fn initials(hall: Hall, slot: Slot) -> Text {
  hall.seats
    .filter_map(seat => seat.guest.map(it => it.attire.style(slot).name.first_bytes(1)))
    .join("")
}

pub fn trade(hall: Hall, mark: Char, garment: Garment) -> Move {
  :trade(seat_marked(hall.seats, mark), garment)
}

pub fn sit(hall: Hall, mark: Char) -> Move { :sit(seat_marked(hall.seats, mark)) }

// Only the hats are wrong here. A nightcap given to A spreads to B, and from those two to C.
pub fn small_hall() -> Hall {
  lay_out(
    ["1 A 2", " B C"],
    '1',
    [
      invite('A', :noble, :bedtime, :bedtime, "BC"),
      invite('B', :military, :bedtime, :bedtime, "1AC"),
      invite('C', :dandy, :bedtime, :bedtime, "AB"),
    ],
    [nightcap],
  )
}
