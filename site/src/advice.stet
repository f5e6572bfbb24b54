// What a helpful footman would tell you.
import ./game { Game, wins }
import ./hall { Hall, Move }
import ./solver { Solver }

// `moves_to_win` includes the move itself.
pub type Advice = play(move: Move, moves_to_win: Int) | take_back(moves: Int)

// `start` is the hall that the game began with, which can always be won.
pub fn advise(start: Hall, game: Game) -> Advice {
  // A hinted move is one that you may make, and begins a win that's over before the monarch comes.
  claim if result is :play(move, moves_to_win) {
    game.allows(move) and moves_to_win <= game.moves_left() and any line: List<Move> {
      wins(game.hall, line) and line.size == moves_to_win and line.first() == some(move)
    }
  }

  // Undoing that much takes you back to the start, or to where there's still time to win.
  claim if result is :take_back(moves) {
    moves == game.moves.size
      or (0 < moves < game.moves.size and any line: List<Move> {
        wins(replayed(start, game.moves[..game.moves.size - moves]), line)
          and line.size <= game.moves_left() + moves
      })
  }

  var solver = Solver()
  if solver.solve(game.hall, game.moves_left()) is some(moves) and moves.first() is some(first) {
    return :play(first, moves.size)
  }

  var halls: List<Hall> = [start]
  for i, move in game.moves {
    invariant halls.size == i + 1
    invariant every made in 0..=i { halls[made] == replayed(start, game.moves[..made]) }

    halls.push(halls[i].after_move(move).after_imitation())
  }

  for made in reverse 1..game.moves.size {
    if solver.solve(halls[made], game.deadline - made) is not none {
      return :take_back(game.moves.size - made)
    }
  }

  :take_back(game.moves.size)
}

spec fn replayed(start: Hall, moves: [Move]) -> Hall {
  last = moves.last() else return start
  before = replayed(start, moves[..moves.size - 1])
  if before.allows(last) { before.after_move(last).after_imitation() } else { before }
}
