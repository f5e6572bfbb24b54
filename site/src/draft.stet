// Makes up a hall for a kind of party, which may or may not be winnable.
//
// Links and scores depend on every draw here, and on their order. Use only `below`, `sample` and
// `shuffle`, whose results stay the same from one release of Stet to the next.
import random { Rng }
import ./garments { Attire, Garment, Slot, Style, pajamas }
import ./hall { Guest, Hall, Place, Seat }
import ./party { Kind }

const initials = "ABCDEFGHIJKL"
const court_styles = [Style.noble, Style.military, Style.dandy]

// A larger hall takes the solver too long.
const most_seats = 12

// One of each list is drawn, so a number that's repeated is likelier.
const chair_counts = [2, 2, 3]
const guests_watched = [2, 2, 2, 2, 2, 2, 2, 3]
const chairs_watched = [0, 1, 1, 1, 1, 2]
const extra_spares = [0, 0, 1]

// Guests who are still changing after this many rounds may never stop.
const settling_rounds = 6

// Returns none if this draw can't be made into a proper room.
pub fn draft(edit rng: Rng, kind: Kind) -> Hall? {
  // Nobody would change clothes until you interfere.
  claim if result is some(hall) { hall.after_imitation() == hall }

  plan = draw_plan(edit rng, kind)
  unseen = rng.sample(Slot.all, kind.unseen + rng.below(2))
  var seats = copy plan
  for edit seat in seats {
    beside = seats_beside(plan, seat.place)
    guests = beside.filter(other => not is_chair(plan[other]))
    if guests.size < 2 { return none }
    if is_chair(seat) { continue }
    watches = draw_watches(edit rng, guests, beside.filter(other => is_chair(plan[other])))
    seat.guest = Guest { attire: draw_attire(edit rng, unseen), watches }
  }

  your_seat = try seats.find_where(seat => seat.mark == '1' and seat.guest is none)
  settled(Hall(seats, your_seat, draw_bag(edit rng, unseen)))
}

fn one_of<T: Copy>(edit rng: Rng, choices: [T]) -> T {
  require not choices.is_empty()

  choices[rng.below(choices.size)]
}

// As in the palace's plans, a letter is a guest's seat and a digit is a chair.
fn is_chair(seat: Seat) -> Bool { seat.mark.is_digit() }

// Seats with nobody in them yet, which fill two or three rows from the left.
fn draw_plan(edit rng: Rng, kind: Kind) -> List<Seat> {
  guests = kind.fewest_guests + rng.below(kind.most_guests - kind.fewest_guests + 1)
  chairs = min(one_of(edit rng, chair_counts), most_seats - guests)
  var marks = rng.sample(initials.bytes, guests) + "123".bytes[..chairs]
  rng.shuffle(edit marks)

  // With more than nine seats, two rows would be too wide for a phone.
  rows = List.filled_by(if marks.size <= 9 { 2 + rng.below(2) } else { 3 }, row => u8(row))
  stagger = rng.below(2)
  var seats = List<Seat>()
  for column in 0..9 {
    for row in rng.sample(rows, rows.size) {
      if (column + row) % 2 == stagger and marks.pop() is some(mark) {
        seats.push(Seat { mark: Char(mark), place: Place { column: u8(column), row }, guest: none })
      }
    }
  }

  seats.sorted_by(seat => (seat.place.row, seat.place.column))
}

fn seats_beside(plan: [Seat], place: Place) -> List<Int> {
  List.filled_by(plan.size, seat => seat).filter(seat => plan[seat].place.touches(place))
}

fn draw_watches(edit rng: Rng, guests: [Int], chairs: [Int]) -> List<Int> {
  guest_count = one_of(edit rng, guests_watched)
  chair_count = min(one_of(edit rng, chairs_watched), 4 - guest_count)
  rng.sample(chairs, chair_count).sorted() + rng.sample(guests, guest_count).sorted()
}

fn draw_attire(edit rng: Rng, unseen: [Slot]) -> Attire {
  var attire = pajamas
  for slot in unseen {
    attire = attire.wearing(Garment { slot, style: one_of(edit rng, court_styles) })
  }

  attire
}

// A spare of each garment that has yet to catch on, and perhaps a second of one of them.
fn draw_bag(edit rng: Rng, unseen: [Slot]) -> List<Garment> {
  extra_count = one_of(edit rng, extra_spares)
  slots = unseen + rng.sample(unseen, extra_count)
  slots.sorted_by(slot => Int(slot)).map(slot => pajamas.garment(slot))
}

// Lets the guests copy each other until they're content.
fn settled(take hall: Hall) -> Hall? {
  for _ in 0..settling_rounds {
    next = hall.after_imitation()
    if next == hall { return hall }
    hall = next
  }

  none
}
