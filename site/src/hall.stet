// The hall: who sits where, the two kinds of move, and a round of imitation.
import ./garments { Attire, Garment, Slot, follows_fashion, pajamas }

// The rows are staggered like bricks, so the seats in one row are two columns apart.
pub data Place { column: u8, row: u8 }

// A guest watches seats, and so sees whoever is in them, which may be you or nobody.
pub data Guest { attire: Attire, watches: List<Int> }

// A seat with no guest is a chair that you may take. Its mark is its name in the seating plan.
pub data Seat { mark: Char, place: Place, guest: Guest? }

pub type Move = trade(seat: Int, garment: Garment) | sit(seat: Int)

pub type Hall {
  pub readonly seats: List<Seat>,
  pub readonly your_seat: Int,
  pub readonly bag: List<Garment>,
}
  // You always have a seat to yourself.
  claim 0 <= @your_seat < @seats.size and @seats[@your_seat].guest is none

pub fn Hall.new(take seats: List<Seat>, your_seat: Int, take bag: List<Garment>) -> Hall {
  require 0 <= your_seat < seats.size and seats[your_seat].guest is none
  claim result.seats == seats and result.your_seat == your_seat and result.bag == bag

  Hall { seats, your_seat, bag }
}

pub fn Move.seat(self) -> Int {
  match self {
    :trade(seat, _) | :sit(seat) => seat
  }
}

pub fn Place.touches(self, other: Place) -> Bool {
  claim result == are_neighbors(self, other)
  claim result == are_neighbors(other, self)

  across = (Int(@column) - other.column).abs()
  along = (Int(@row) - other.row).abs()
  (across, along) is (2, 0) | (1, 1)
}

// A seat has six around it: two in its own row, two in the row before and two in the row behind.
spec fn are_neighbors(a: Place, b: Place) -> Bool {
  (right, down) = (Int(b.column) - a.column, Int(b.row) - a.row)
  (right, down) is (-2, 0) | (2, 0) | (-1, -1) | (1, -1) | (-1, 1) | (1, 1)
}

pub fn Hall.guest(self, seat: Int) -> read Guest? {
  claim result == @seats.get(seat)?.guest

  if 0 <= seat < @seats.size { @seats[seat].guest } else { none }
}

pub fn Hall.is_free(self, seat: Int) -> Bool {
  0 <= seat < @seats.size and seat != @your_seat and @seats[seat].guest is none
}

pub fn Hall.is_beside_you(self, seat: Int) -> Bool {
  0 <= seat < @seats.size and @seats[seat].place.touches(@seats[@your_seat].place)
}

// What the person in a seat is wearing, if anyone is there.
pub fn Hall.attire_at(self, seat: Int) -> Attire? {
  if seat == @your_seat { pajamas } else { @guest(seat)?.attire }
}

pub fn Hall.seen_by(self, guest: Guest) -> List<Attire> {
  // An empty chair is no part of a majority, and you're part of one like anybody else.
  claim result.size == guest.watches.count(seat => seat == @your_seat or @guest(seat) is not none)
  claim every garment: Garment {
    result.count(attire => attire.garment(garment.slot) == garment)
      == guest.watches.count(seat => is_worn_in(self, seat, garment))
  }

  guest.watches.filter_map(seat => @attire_at(seat))
}

spec fn is_worn_in(hall: Hall, seat: Int, garment: Garment) -> Bool {
  if seat == hall.your_seat { return garment.style == :bedtime }
  hall.guest(seat) is some(guest) and guest.attire.garment(garment.slot) == garment
}

pub fn Hall.guest_count(self) -> Int { @seats.count(seat => seat.guest is not none) }

pub fn Hall.wearers(self, garment: Garment) -> Int {
  @seats.count(seat => seat.guest is some(guest) and guest.attire.garment(garment.slot) == garment)
}

// How many guests are dressed differently from you.
pub fn Hall.holdouts(self) -> Int {
  @seats.count(seat => seat.guest is some(guest) and guest.attire != pajamas)
}

// You look perfectly ordinary when every guest wears all three of your garments.
pub fn Hall.is_ordinary(self) -> Bool {
  claim result == every seat in @seats {
    if seat.guest is some(guest) { guest.attire == pajamas }
  }

  @holdouts() == 0
}

// Trading a garment for its twin isn't a move, or it would be a way to pass.
pub fn Hall.allows(self, move: Move) -> Bool {
  claim result == is_legal(self, move)

  match move {
    :sit(seat) => @is_free(seat)
    :trade(seat, garment) => {
      guest = @guest(seat) else return false
      @is_beside_you(seat) and @bag.has(garment) and guest.attire.garment(garment.slot) != garment
    }
  }
}

// You may take any empty chair, or give a neighbor anything in your bag that they aren't wearing.
pub spec fn is_legal(hall: Hall, move: Move) -> Bool {
  match move {
    :sit(seat) => {
      0 <= seat < hall.seats.size and seat != hall.your_seat and hall.seats[seat].guest is none
    }
    :trade(seat, garment) => {
      0 <= seat < hall.seats.size
        and hall.seats[seat].guest is some(guest)
        and are_neighbors(hall.seats[hall.your_seat].place, hall.seats[seat].place)
        and (any spare in hall.bag { spare == garment })
        and guest.attire.style(garment.slot) != garment.style
    }
  }
}

// The hall just after your move, before anyone has reacted to it.
pub fn Hall.after_move(self, move: Move) -> Hall {
  require @allows(move)
  claim match move {
    :sit(seat) => result.your_seat == seat and result.seats == @seats and result.bag == @bag
    :trade(seat, garment) => is_trade(self, result, seat, garment)
  }

  // No move is a way to pass.
  claim result != self

  // A move never makes a garment or loses one.
  claim every garment: Garment {
    result.wearers(garment) + result.bag.count(it => it == garment)
      == @wearers(garment) + @bag.count(it => it == garment)
  }

  var hall = copy self
  match move {
    :sit(seat) => hall.your_seat = seat
    :trade(seat, garment) => {
      guest = @guest(seat) else panic("a trade needs a guest")
      pocket = @bag.find(garment) else panic("a trade needs a garment from the bag")
      hall.bag[pocket] = guest.attire.garment(garment.slot)
      hall.seats[seat].guest = Guest { ..guest, attire: guest.attire.wearing(garment) }
    }
  }

  hall
}

// A neighbor has put on the garment, what they took off has its place in the bag, and that's all.
spec fn is_trade(before: Hall, after: Hall, seat: Int, garment: Garment) -> Bool {
  guest = before.guest(seat) else return false
  pocket = before.bag.find(garment) else return false
  dressed = Guest { ..guest, attire: guest.attire.wearing(garment) }
  before.is_beside_you(seat)
    and has_same_seating(before, after)
    and after.guest(seat) == some(dressed)
    and (every i in 0..before.seats.size { i == seat or after.seats[i] == before.seats[i] })
    and after.bag.size == before.bag.size
    and after.bag[pocket] == guest.attire.garment(garment.slot)
    and (every i in 0..before.bag.size { i == pocket or after.bag[i] == before.bag[i] })
}

// Nobody has come, gone, moved or looked away.
spec fn has_same_seating(before: Hall, after: Hall) -> Bool {
  after.your_seat == before.your_seat
    and after.seats.size == before.seats.size
    and every i, seat in before.seats {
      after.seats[i].mark == seat.mark
        and after.seats[i].place == seat.place
        and after.seats[i].guest?.watches == seat.guest?.watches
    }
}

// One round of imitation.
pub fn Hall.after_imitation(self) -> Hall {
  claim has_same_seating(self, result) and result.bag == @bag

  // Everyone decides from the hall as it was, so nobody sees what another has just put on.
  claim every i, seat in @seats {
    if seat.guest is some(guest) {
      result.seats[i].guest is some(after)
        and follows_fashion(guest.attire, @seen_by(guest), after.attire)
    }
  }

  // Once you look ordinary, no guest gives you away by changing back.
  claim if @is_ordinary() { result.is_ordinary() }

  Hall { ..self, seats: @seats.map(seat => Seat { ..seat, guest: @imitation_in(seat) }) }
}

fn Hall.imitation_in(self, seat: Seat) -> Guest? {
  guest = try seat.guest
  Guest { ..guest, attire: guest.attire.imitating(@seen_by(guest)) }
}
