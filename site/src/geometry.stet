// Where things go in the picture of a hall.
import ./hall { Hall, Place }

const column_width = 94.0
const row_height = 168.0
const side_margin = 80.0
const headroom = 150.0
const legroom = 34.0

// A sightline joins two people's waists, and stops short of each of them.
const waist = 44.0
const clearance_beside = 46.0
const clearance_below = 76.0
const clearance_above = 66.0

// Two guests who watch each other each keep this far to their own side.
const lane = 6.0

pub data Point { x: F64, y: F64 }

// An arrow points clockwise from the right by `degrees`.
pub data Arrow { tip: Point, length: F64, degrees: F64 }

pub fn feet_at(place: Place) -> Point {
  Point {
    x: side_margin + F64(place.column) * column_width,
    y: headroom + F64(place.row) * row_height,
  }
}

// The bottom right corner of the picture.
pub fn extent(hall: Hall) -> Point {
  column = hall.seats.map(seat => seat.place.column).max() else 0
  row = hall.seats.map(seat => seat.place.row).max() else 0
  corner = feet_at(Place { column, row })
  Point { x: corner.x + side_margin, y: corner.y + legroom }
}

pub fn is_at_right_edge(hall: Hall, seat: Int) -> Bool {
  hall.seats.all(other => other.place.column <= hall.seats[seat].place.column)
}

// The arrow from a guest to a seat that they watch.
pub fn sightline(hall: Hall, watcher: Int, watched: Int) -> Arrow {
  (from, to) = (feet_at(hall.seats[watcher].place), feet_at(hall.seats[watched].place))
  length = (to.x - from.x).hypot(to.y - from.y)
  (dx, dy) = ((to.x - from.x) / length, (to.y - from.y) / length)
  is_mutual = hall.guest(watched) is some(guest) and guest.watches.has(watcher)
  aside = if is_mutual { lane } else { 0.0 }
  short = clearance(-dy)
  Arrow {
    tip: Point { x: to.x - dx * short - dy * aside, y: to.y - waist - dy * short + dx * aside },
    length: length - short - clearance(dy),
    degrees: dy.atan2(dx).to_degrees(),
  }
}

fn clearance(downward: F64) -> F64 {
  if downward > 0.0 {
    clearance_below
  } else if downward < 0.0 {
    clearance_above
  } else {
    clearance_beside
  }
}
