import ./model { plain_par }
import ./party { party_named }
import ./solver { Solver }

test "each room can be won in its par, and no faster" {
  set_time_limit(120s)
  room = rooms[each(0..rooms.size)]
  var solver = Solver(), game = room.new_game()
  moves = solver.solve(room.hall, room.par) else panic("{room.name} can't be won in its par")
  expect moves.size == room.par
  for move in moves { expect game.play(move) }
  expect game.outcome() == :won
}

test "a search of every move, which shares no code with the solver, finds the same pars" {
  set_time_limit(300s)
  for room in rooms { expect plain_par(room.hall, room.par) == some(Int(room.par)) }
}

test "no two rooms have one name, or they would share a score" {
  expect Set.of(rooms.map(room => room.name)).size == rooms.size
}

test "no room has a party's name, or they would share a score" {
  expect rooms.all(room => party_named(room.name) is none)
}

test "nobody changes clothes until you interfere" {
  hall = rooms[each(0..rooms.size)].hall
  expect hall.after_imitation() == hall
}

test "each guest watches two to four seats beside their own, and at least two are guests'" {
  hall = rooms[each(0..rooms.size)].hall
  for seat in hall.seats {
    guest = seat.guest else continue
    expect 2 <= guest.watches.size <= 4 and Set.of(guest.watches).size == guest.watches.size
    expect guest.watches.all(other => hall.seats[other].place.touches(seat.place))
    expect guest.watches.count(other => hall.guest(other) is not none) >= 2
  }
}

test "every letter in a plan is a guest, and there's always a chair to move to" {
  hall = rooms[each(0..rooms.size)].hall
  expect hall.seats.all(seat => seat.mark.is_digit() == (seat.guest is none))
  expect hall.seats.size - hall.guest_count() >= 2
}

test "par earns three crowns, one move more earns two, and any other win earns one" {
  expect [4, 5, 6, 7].map(moves => cloakroom.card().crowns_for(moves)) == [3, 2, 1, 1]
}
