// A visit to one room: the game in play, and the steps that Undo can take back.
import extra/undo
import ./advice { Advice }
import ./game { Game }
import ./hall { Move }
import ./room { Room }

// Restarts add steps without end, and none of them is ever forgotten.
const max_steps = Size.largest()

// `hint` is what the footman has said since the last move, Undo or Restart.
pub type Attempts {
  pub readonly game: Game,
  pub readonly hint: Advice? = none,
  history: undo.History<Game>,
}
  claim @history.max_steps == max_steps

pub fn Attempts.new(room: Room) -> Attempts {
  claim result.game == room.new_game() and not result.can_undo() and result.hint is none

  Attempts { game: room.new_game(), history: undo.History<Game>.new(max_steps: max_steps) }
}

pub fn Attempts.can_undo(self) -> Bool { @history.can_undo() }

pub fn Attempts.can_restart(self) -> Bool { not @game.moves.is_empty() }

pub fn Attempts.hear(edit self, advice: Advice) {
  claim @hint == some(advice)
  claim @game.hints == old @game.hints + (if old @hint is none { 1 } else { 0 })

  // A hint is free, and isn't a step for Undo to take back.
  claim @game.hall == old @game.hall and @game.moves == old @game.moves
  claim @game.moves_left() == old @game.moves_left() and identical(@history, old @history)

  if @hint is none { @game.hints += 1 }
  @hint = advice
}

// Each of these three returns false if it has done nothing.
pub fn Attempts.play(edit self, move: Move) -> Bool {
  claim result == old @game.allows(move)
  claim if result {
    @game.moves == old @game.moves + [move] and @undone() == old @game
  }

  claim if result { @hint is none } else { identical(self, old self) }
  claim @game.hints == old @game.hints

  before = copy @game
  if not @game.play(move) { return false }
  @history.record(before)
  @hint = none
  true
}

pub fn Attempts.restart(edit self, room: Room) -> Bool {
  claim result == not old @game.moves.is_empty()
  claim if result { @game == room.new_game() and @hint is none } else { identical(self, old self) }

  // A slip onto Restart never costs a game, even one that's been won or lost.
  claim if result { @undone() == old @game }

  if not @can_restart() { return false }
  @history.record(replace(edit @game, room.new_game()))
  @hint = none
  true
}

// A game with no moves has only its restart to undo, and the game before that has its own hints.
pub fn Attempts.undo(edit self) -> Bool {
  claim result == old @can_undo()
  claim if result { @hint is none } else { identical(self, old self) }

  // Undoing a move doesn't take a hint back.
  claim if not old @game.moves.is_empty() { @game.hints == old @game.hints }

  (is_same_game, hints) = (not @game.moves.is_empty(), @game.hints)
  if not @history.undo(edit @game) { return false }
  if is_same_game { @game.hints = hints }
  @hint = none
  true
}

// The game that Undo would leave in play.
spec fn Attempts.undone(self) -> Game {
  var after = copy self
  _ = after.undo()
  after.game
}
