// The seat that you're looking at, and the two taps by which a finger makes a move.
import ./hall { Move }

// A cursor is the mouse or the keyboard's focus. A finger's `chosen` is the move that its last tap
// was offered, and that another would make.
pub type Pointing = away | cursor(seat: Int) | finger(seat: Int, chosen: Move?)

pub fn Pointing.seat(self) -> Int? {
  match self {
    :away => none
    :cursor(seat) | :finger(seat, _) => seat
  }
}

pub fn Pointing.chosen(self) -> Move? {
  if self is :finger(_, chosen) { chosen } else { none }
}

// A finger taps a seat, which offers a move or doesn't. Returns the move if it's now to be made.
pub fn Pointing.tap(edit self, seat: Int, offered: Move?) -> Move? {
  claim result == if old self == :finger(seat, offered) { offered } else { none }

  // A first tap chooses what's offered, and a second uses that choice up.
  claim self == :finger(seat, if result is none { offered } else { none })

  // A finger never makes a move but the one that it had chosen, on this same seat.
  claim if result is some(move) { old @seat() == some(seat) and old @chosen() == some(move) }

  is_second = self == :finger(seat, offered)
  self = :finger(seat, if is_second { none } else { offered })
  if is_second { offered } else { none }
}

// The next tap will be a first tap, though you go on looking at the same seat.
pub fn Pointing.drop_choice(edit self) {
  claim @chosen() is none and @seat() == old @seat()

  if self is :finger(seat, _) { self = :finger(seat, none) }
}
