// A visit to one room: the game in play, and the steps that Undo can take back.
import extra/undo
import ./game { Game }
import ./hall { Move }
import ./room { Room }

// Restarts add steps without end, and none of them is ever forgotten.
const max_steps = Size.largest()

pub type Attempts { pub readonly game: Game, history: undo.History<Game> }
  claim @history.max_steps == max_steps

pub fn Attempts.new(room: Room) -> Attempts {
  claim result.game == room.new_game() and not result.can_undo()

  Attempts { game: room.new_game(), history: undo.History<Game>.new(max_steps: max_steps) }
}

pub fn Attempts.can_undo(self) -> Bool { @history.can_undo() }

pub fn Attempts.can_restart(self) -> Bool { not @game.moves.is_empty() }

// Each of these three returns false if it has done nothing.
pub fn Attempts.play(edit self, move: Move) -> Bool {
  claim result == old @game.allows(move)
  claim if result {
    @game.moves == old @game.moves + [move] and @undone() == old @game
  }

  claim if not result { identical(self, old self) }

  before = copy @game
  if not @game.play(move) { return false }
  @history.record(before)
  true
}

pub fn Attempts.restart(edit self, room: Room) -> Bool {
  claim result == not old @game.moves.is_empty()
  claim if result { @game == room.new_game() } else { identical(self, old self) }

  // A slip onto Restart never costs a game, even one that's been won or lost.
  claim if result { @undone() == old @game }

  if not @can_restart() { return false }
  @history.record(replace(edit @game, room.new_game()))
  true
}

pub fn Attempts.undo(edit self) -> Bool { @history.undo(edit @game) }

// The game that Undo would leave in play.
spec fn Attempts.undone(self) -> Game {
  var after = copy self
  _ = after.undo()
  after.game
}
