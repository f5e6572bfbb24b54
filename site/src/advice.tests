import random
import ./helpers { nightcap, sit, small_hall, trade }
import ./palace { rooms }
import ./solver { legal_moves }

test "the advice is the first move of a shortest win" {
  hall = small_hall()
  expect advise(hall, Game(hall, 4)) == :play(trade(hall, 'A', nightcap), 2)
}

test "when it's too late, the advice is to take back as little as will do" {
  hall = small_hall()
  var game = Game(hall, 5)
  for mark in ['2', '1', '2', '1'] { expect game.play(sit(hall, mark)) }

  // Chair 2 is too far from a win with two moves left, and chair 1 is near enough with three.
  expect advise(hall, game) == :take_back(2)
}

test "in every room, the advice leads from a muddle to a win" {
  set_time_limit(120s)
  index = each(0..rooms.size)
  room = rooms[index]
  var rng = random.new(index), games: List<Game> = [room.new_game()]
  for made in 0..room.par {
    var game = copy games[made]
    move = rng.choice(legal_moves(game.hall)) else panic("there's always a move")
    if game.play(move) { games.push(game) }
  }

  var game = copy games[games.size - 1]
  if advise(room.hall, game) is :take_back(moves) { game = copy games[games.size - 1 - moves] }
  while game.outcome() == :playing {
    :play(move, _) = advise(room.hall, game) else panic("the advice led astray")
    expect game.play(move)
  }

  expect game.outcome() == :won
}
