import codec
import sha256
import ./game { is_won_by }
import ./garments { Slot, pajamas }
import ./hall { Place }
import ./model { plain_par }
import ./party { Kind }

// README.md's table of parties, kept apart from `Kind` so that it can check it: the fewest and most
// guests, the two pars, and the garments that nobody starts in.
table row_of(kind: Kind) -> (Int, Int, Int, Int, Int) {
  :tea       => (5, 6, 3, 4, 1)
  :reception => (7, 8, 5, 6, 2)
  :ball      => (8, 10, 7, 8, 3)
}

fn expect_proper(kind: Kind, hall: Hall, par: Int) {
  (fewest, most, lower_par, higher_par, unseen) = row_of(kind)
  expect fewest <= hall.guest_count() <= most and lower_par <= par <= higher_par
  expect Slot.all.count(slot => hall.wearers(pajamas.garment(slot)) == 0) >= unseen
  expect hall.after_imitation() == hall and hall.bag.size <= 5
  expect hall.seats.size - hall.guest_count() >= 2
  expect Set.of(hall.seats.map(seat => seat.mark)).size == hall.seats.size
  expect Set.of(hall.seats.map(seat => seat.place)).size == hall.seats.size
  for seat in hall.seats {
    expect seat.mark.is_digit() == (seat.guest is none)
    guest = seat.guest else continue
    expect 2 <= guest.watches.size <= 4 and Set.of(guest.watches).size == guest.watches.size
    expect guest.watches.all(other => hall.seats[other].place.touches(seat.place))
    expect guest.watches.count(other => hall.guest(other) is not none) >= 2
  }

  expect plain_par(hall, par) == some(par)
}

// Where the chairs are and which seats are watched from where, without the names or the clothes.
fn shape_of(hall: Hall) -> List<(Place, List<Int>?)> {
  hall.seats.map(seat => (seat.place, seat.guest.map(guest => guest.watches.sorted())))
}

fn fingerprint(rooms: [Room]) -> Text {
  var text = ""
  for room in rooms {
    text.add("\n{room.par} {room.hall.your_seat}")
    for spare in room.hall.bag { text.add(" {spare.style.name} {spare.slot.name}") }
    for seat in room.hall.seats {
      text.add("; {seat.mark} {seat.place.column} {seat.place.row}")
      guest = seat.guest else continue
      for slot in Slot.all { text.add(" {guest.attire.style(slot).name}") }
      for watched in guest.watches { text.add(" {watched}") }
    }
  }

  codec.hex(sha256.sha256(text)[..8])
}

// If one of these changes, then so have parties that people have won and sent links to.
table fingerprint_of(kind: Kind) -> Str {
  :tea       => "893de579cb60b154"
  :reception => "22683d15799b8e77"
  :ball      => "235c2b161f2fd8e5"
}

test "parties 1 to 50 and 999999 are proper, have their pars, differ, and are as they always were" {
  set_time_limit(600s)
  kind = each(Kind.all)
  numbers = List.filled_by(50, i => i + 1) + [999_999]
  rooms = numbers.map(number => host(Party { kind, number }))
  for room in rooms { expect_proper(kind, room.hall, room.par) }
  expect Set.of(rooms[..50].map(room => shape_of(room.hall))).size >= 45
  expect Set.of(rooms[..50].map(room => room.par)).size == 2
  expect fingerprint(rooms) == fingerprint_of(kind)
}

test "parties from all over the range are proper, and their games can be won in par" {
  set_time_limit(600s)
  (kind, count) = each((Kind.tea, 300), (Kind.reception, 60), (Kind.ball, 10))
  var rng = random.new(1)
  for _ in 0..count {
    room = host(Party { kind, number: 1 + rng.below(999_999) })
    expect_proper(kind, room.hall, room.par)
    var solver = Solver()
    expect solver.solve(room.hall, room.par) is some(line) and is_won_by(room.new_game(), line)
  }
}

test "each kind and par has a standby, for a number that runs out of drafts" {
  set_time_limit(120s)
  party = Party { kind: each(Kind.all), number: each(1, 2) }
  expect_proper(party.kind, hall_for(party, 0), party.par())
}
