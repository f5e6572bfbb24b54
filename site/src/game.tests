import ./helpers { initials, nightcap, sit, small_hall, trade }

test "each move is followed by one round, and the last move can win" {
  var game = Game(small_hall(), 2)
  expect game.play(trade(game.hall, 'A', nightcap))
  expect initials(game.hall, :hat) == "bbd" and game.outcome() == :playing
  expect game.play(sit(game.hall, '2'))
  expect game.moves_left() == 0 and game.outcome() == :won
}

test "the game is lost when the moves run out, and takes no more" {
  var game = Game(small_hall(), 1)
  expect game.play(sit(game.hall, '2'))
  expect game.outcome() == :lost
  expect not game.play(sit(game.hall, '1'))
}

test "a game that's won takes no more moves" {
  var game = Game(small_hall(), 5)
  expect game.play(trade(game.hall, 'A', nightcap)) and game.play(sit(game.hall, '2'))
  expect not game.play(sit(game.hall, '1'))
  expect game.moves_left() == 3
}

test "a refused move costs nothing" {
  var game = Game(small_hall(), 2)
  expect not game.play(trade(game.hall, 'C', nightcap))
  expect game == Game(small_hall(), 2)
}
