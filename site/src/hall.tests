import ./helpers { coronet, initials, nightcap, sit, small_hall, trade }
import ./plan { invite, lay_out }

test "your neighbors are the six seats around yours" {
  hall = lay_out([" 1 2 3", "4 5 6 7", " 8 9 0", "  a"], '5', [], [])
  beside = range_of_seats(hall).filter(seat => hall.is_beside_you(seat))
  expect beside.map(seat => "{hall.seats[seat].mark}").join("") == "124689"
}

fn range_of_seats(hall: Hall) -> List<Int> { List.filled_by(hall.seats.size, seat => seat) }

test "a trade swaps a garment in the bag for the one that a neighbor wears" {
  hall = small_hall()
  traded = hall.after_move(trade(hall, 'A', nightcap))
  expect initials(traded, :hat) == "bmd"
  expect traded.bag == [coronet]
  expect traded.attire_at(traded.your_seat) == some(pajamas)
}

test "a trade needs a neighbor, and a garment from the bag that they aren't wearing" {
  hall = small_hall()
  expect hall.allows(trade(hall, 'B', nightcap))
  expect not hall.allows(trade(hall, 'C', nightcap))
  expect not hall.allows(trade(hall, '1', nightcap))
  expect not hall.allows(trade(hall, 'B', coronet))
  expect not hall.allows(:trade(-1, nightcap))

  twins = lay_out(["1 A"], '1', [invite('A', :noble, :noble, :noble, "")], [coronet])
  expect not twins.allows(trade(twins, 'A', coronet))
}

test "you can move to any empty chair, and nowhere else" {
  hall = small_hall()
  expect hall.after_move(sit(hall, '2')).your_seat == 2
  expect not hall.allows(sit(hall, '1'))
  expect not hall.allows(sit(hall, 'A'))
  expect not hall.allows(:sit(5))
}

test "a fashion travels one step in each round" {
  hall = small_hall()
  first = hall.after_move(trade(hall, 'A', nightcap)).after_imitation()
  expect initials(first, :hat) == "bbd" and not first.is_ordinary()
  expect first.wearers(nightcap) == 2 and first.guest_count() == 3
  expect first.after_imitation().is_ordinary()
}

test "you count only while you sit in a chair that's watched" {
  hall = small_hall()
  left = hall.after_move(trade(hall, 'A', nightcap)).after_move(sit(hall, '2'))
  expect initials(left.after_imitation(), :hat) == "bmd"
}

test "two guests who watch each other swap, since they decide at once" {
  guests = [invite('A', :noble, :noble, :noble, "B"), invite('B', :dandy, :noble, :noble, "A")]
  hall = lay_out(["1 A B"], '1', guests, [])
  expect initials(hall.after_imitation(), :hat) == "dn"
}

test "an empty chair is no part of a majority" {
  guests = [invite('A', :noble, :noble, :noble, "B23"), invite('B', :dandy, :noble, :noble, "2")]
  hall = lay_out(["1 A B", " 2 3"], '1', guests, [])
  expect initials(hall.after_imitation(), :hat) == "dd"
}
