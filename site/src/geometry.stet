// Where things go in the picture of a hall.
import ./hall { Hall, Place }

const column_width = 94.0
const row_height = 168.0
const side_margin = 66.0
const headroom = 146.0
const legroom = 34.0

// A sightline joins two people's waists, and stops short of each of them.
const waist = 44.0
const clearance_beside = 46.0
const clearance_below = 76.0
const clearance_above = 62.0

// Two guests who watch each other each keep this far to their own side.
const lane = 6.0

pub data Point { x: F64, y: F64 }

pub data Arrow { from: Point, to: Point }

pub fn feet_at(place: Place) -> Point {
  Point {
    x: side_margin + F64(place.column) * column_width,
    y: headroom + F64(place.row) * row_height,
  }
}

// The bottom right corner of the picture.
pub fn extent(hall: Hall) -> Point {
  column = hall.seats.map(seat => seat.place.column).max() else 0
  row = hall.seats.map(seat => seat.place.row).max() else 0
  corner = feet_at(Place { column, row })
  Point { x: corner.x + side_margin, y: corner.y + legroom }
}

// The arrow from a guest to a seat that they watch.
pub fn sightline(hall: Hall, watcher: Int, watched: Int) -> Arrow {
  (from, to) = (feet_at(hall.seats[watcher].place), feet_at(hall.seats[watched].place))
  length = (to.x - from.x).hypot(to.y - from.y)
  (dx, dy) = ((to.x - from.x) / length, (to.y - from.y) / length)
  is_mutual = hall.guest(watched) is some(guest) and guest.watches.has(watcher)
  aside = if is_mutual { lane } else { 0.0 }
  (start, end) = (clearance(dy), clearance(-dy))
  Arrow {
    from: Point {
      x: from.x + dx * start - dy * aside,
      y: from.y - waist + dy * start + dx * aside,
    },
    to: Point { x: to.x - dx * end - dy * aside, y: to.y - waist - dy * end + dx * aside },
  }
}

fn clearance(downward: F64) -> F64 {
  if downward > 0.0 {
    clearance_below
  } else if downward < 0.0 {
    clearance_above
  } else {
    clearance_beside
  }
}
