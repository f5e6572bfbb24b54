// What a helpful footman would tell you.
import ./game { Game }
import ./hall { Hall, Move }
import ./solver { Solver }

// `moves_to_win` includes the move itself.
pub type Advice = play(move: Move, moves_to_win: Int) | take_back(moves: Int)

// `start` is the hall that the game began with, which can always be won.
pub fn advise(start: Hall, game: Game) -> Advice {
  var solver = Solver()
  if solver.solve(game.hall, game.moves_left()) is some(moves) and moves.first() is some(first) {
    return :play(first, moves.size)
  }

  var halls: List<Hall> = [start]
  for i, move in game.moves { halls.push(halls[i].after_move(move).after_imitation()) }
  for made in reverse 1..game.moves.size {
    if solver.solve(halls[made], game.deadline - made) is not none {
      return :take_back(game.moves.size - made)
    }
  }

  :take_back(game.moves.size)
}
