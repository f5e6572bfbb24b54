// One attempt at a hall: a move and then a round of imitation, until the monarch arrives.
import ./hall { Hall, Move, is_legal }

pub type Outcome = playing | won | lost

pub type Game {
  pub readonly hall: Hall,
  pub readonly moves: List<Move>,
  pub readonly deadline: Size,
}
  claim @moves.size <= @deadline

// The monarch arrives after `deadline` moves.
pub fn Game.new(take hall: Hall, deadline: Size) -> Game {
  claim result.hall == hall and result.moves.is_empty() and result.deadline == deadline

  Game { hall, moves: [], deadline }
}

pub fn Game.moves_left(self) -> Size { @deadline - @moves.size }

pub fn Game.outcome(self) -> Outcome {
  claim (result == :won) == @hall.is_ordinary()

  // You never lose while you have a move left.
  claim (result == :lost) == (@moves.size == @deadline and not @hall.is_ordinary())

  if @hall.is_ordinary() { :won } else if @moves_left() == 0 { :lost } else { :playing }
}

pub fn Game.allows(self, move: Move) -> Bool { @outcome() == :playing and @hall.allows(move) }

// Returns false if the move is refused.
pub fn Game.play(edit self, move: Move) -> Bool {
  spec before = old self
  claim result == (before.outcome() == :playing and is_legal(before.hall, move))
  claim if result {
    @hall == before.hall.after_move(move).after_imitation()
      and @moves == before.moves + [move]
      and @deadline == before.deadline
  }

  // A slip of the hand never costs a move.
  claim if not result { identical(self, before) }

  if not @allows(move) { return false }
  @hall = @hall.after_move(move).after_imitation()
  @moves.push(move)
  true
}
