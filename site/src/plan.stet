// Builds a hall from a drawing of its seats, in which a letter is a guest and a digit is a chair.
import ./garments { Attire, Garment, Style }
import ./hall { Guest, Hall, Place, Seat }

pub type PlannedGuest { mark: Char, attire: Attire, watches: Text }

// `watches` has the mark of each seat that the guest watches.
pub fn invite(mark: Char, hat: Style, outfit: Style, shoes: Style, watches: Str) -> PlannedGuest {
  PlannedGuest { mark, attire: Attire { hat, outfit, shoes }, watches }
}

// Plans are written in the source, so a mistake in one panics.
pub fn lay_out(rows: [Str], start: Char, guests: [PlannedGuest], bag: [Garment]) -> Hall {
  var seats = empty_seats(rows)
  for planned in guests {
    watches = planned.watches.bytes.map(mark => seat_marked(seats, Char(mark)))
    seat = seat_marked(seats, planned.mark)
    seats[seat].guest = Guest { attire: planned.attire, watches }
  }

  Hall(seats, seat_marked(seats, start), bag)
}

pub fn seat_marked(seats: [Seat], mark: Char) -> Int {
  seats.find_where(seat => seat.mark == mark) else panic("the plan has no seat {mark}")
}

fn empty_seats(rows: [Str]) -> List<Seat> {
  var seats = List<Seat>()
  for row, line in rows {
    for column, mark in line.bytes {
      if mark == ' ' { continue }
      place = Place { column: u8(column), row: u8(row) }
      seats.push(Seat { mark: Char(mark), place, guest: none })
    }
  }

  seats
}
