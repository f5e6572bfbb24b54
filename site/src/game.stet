// One attempt at a hall: a move and then a round of imitation, until the monarch arrives.
import ./hall { Hall, Move, is_legal }

pub type Outcome = playing | won | lost

pub type Game {
  pub readonly hall: Hall,
  pub readonly moves: List<Move>,
  pub readonly deadline: Size,
}
  claim @moves.size <= @deadline

// The monarch arrives after `deadline` moves.
pub fn Game.new(take hall: Hall, deadline: Size) -> Game {
  claim result.hall == hall and result.moves.is_empty() and result.deadline == deadline

  Game { hall, moves: [], deadline }
}

pub fn Game.moves_left(self) -> Size { @deadline - @moves.size }

pub fn Game.outcome(self) -> Outcome {
  claim (result == :won) == @hall.is_ordinary()

  // You never lose while you have a move left.
  claim (result == :lost) == (@moves.size == @deadline and not @hall.is_ordinary())

  if @hall.is_ordinary() { :won } else if @moves_left() == 0 { :lost } else { :playing }
}

pub fn Game.allows(self, move: Move) -> Bool { @outcome() == :playing and @hall.allows(move) }

// Returns false if the move is refused.
pub fn Game.play(edit self, move: Move) -> Bool {
  spec before = old self
  claim result == (before.outcome() == :playing and is_legal(before.hall, move))
  claim if result {
    @hall == before.hall.after_move(move).after_imitation()
      and @moves == before.moves + [move]
      and @deadline == before.deadline
  }

  // A slip of the hand never costs a move.
  claim if not result { identical(self, before) }

  if not @allows(move) { return false }
  @hall = @hall.after_move(move).after_imitation()
  @moves.push(move)
  true
}

// Each move is legal when its turn comes, and you first look ordinary after the last of them.
pub spec fn wins(hall: Hall, moves: [Move]) -> Bool {
  first = moves.first() else return hall.is_ordinary()
  not hall.is_ordinary()
    and is_legal(hall, first)
    and wins(hall.after_move(first).after_imitation(), moves[1..])
}

// A game accepts every move of such a line, and is then won, so long as there's time for it.
pub fn is_won_by(take game: Game, line: [Move]) -> Bool {
  claim result == (wins(old game.hall, line) and line.size <= old game.moves_left())

  first = line.first() else return game.outcome() == :won
  game.play(first) and is_won_by(game, line[1..])
}
