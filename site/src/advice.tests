import random
import ./helpers { nightcap, sit, small_hall, trade }
import ./model { plain_par }
import ./palace { rooms }
import ./solver { legal_moves }

test "the advice is the first move of a shortest win" {
  hall = small_hall()
  expect advise(hall, Game(hall, 4)) == :play(trade(hall, 'A', nightcap), 2)
}

test "when it's too late, the advice is to take back as little as will do" {
  hall = small_hall()
  var game = Game(hall, 5)
  for mark in ['2', '1', '2', '1'] { expect game.play(sit(hall, mark)) }

  // Chair 2 is too far from a win with two moves left, and chair 1 is near enough with three.
  expect advise(hall, game) == :take_back(2)
}

test "in every room, the advice leads from a muddle to a win" {
  set_time_limit(120s)
  index = each(0..rooms.size)
  room = rooms[index]
  var rng = random.new(index), games: List<Game> = [room.new_game()]
  for made in 0..room.par {
    var game = copy games[made]
    move = rng.choice(legal_moves(game.hall)) else panic("there's always a move")
    if game.play(move) { games.push(game) }
  }

  var game = copy games[games.size - 1]
  if advise(room.hall, game) is :take_back(moves) { game = copy games[games.size - 1 - moves] }
  while game.outcome() == :playing {
    :play(move, _) = advise(room.hall, game) else panic("the advice led astray")
    expect game.play(move)
  }

  expect game.outcome() == :won
}

// Asks about the last of these games, each of which is one move on from the one before.
fn expect_best_advice(games: [Game]) -> Advice {
  game = games[games.size - 1]
  advice = advise(games[0].hall, game)
  fewest = plain_par(game.hall, game.moves_left())
  match advice {
    :play(_, moves_to_win) => expect fewest == some(moves_to_win)
    :take_back(moves) => {
      latest = games.find_last_where(it => plain_par(it.hall, it.moves_left()) is not none)
      expect latest == some(games.size - 1 - moves) and fewest is none
    }
  }

  advice
}

test "after a slip in any room, the advice is the quickest win or the least undoing" {
  set_time_limit(300s)
  var rng = random.new(1), given = List<Advice>()
  for room in rooms {
    var solver = Solver()
    line = solver.solve(room.hall, room.par) else panic("{room.name} can't be won in its par")

    // The model would take too long over this many games if they had more than seven moves left.
    for good_moves in max(0, room.deadline() - 7)..line.size {
      var game = room.new_game(), games: List<Game> = [room.new_game()]
      while game.outcome() == :playing {
        made = game.moves.size
        if made > good_moves { given.push(expect_best_advice(games)) }
        moves = legal_moves(game.hall)
        expect game.play(if made < good_moves { line[made] } else { moves[rng.below(moves.size)] })
        games.push(game)
      }
    }
  }

  expect given.count(it => it is :play(_, _)) >= 20
  expect given.has(:take_back(1)) and given.has(:take_back(4))
}

test "after any first move in any room, the advice is the best there is" {
  set_time_limit(300s)
  room = rooms[each(0..rooms.size)]
  for move in legal_moves(room.hall) {
    var game = room.new_game()
    expect game.play(move)
    _ = expect_best_advice([room.new_game(), game])
  }
}
