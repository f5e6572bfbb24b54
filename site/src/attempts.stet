// A visit to one room: the game in play, its count of hints, and the steps that Undo can take back.
import ./advice { Advice }
import ./game { Game }
import ./hall { Move }
import ./room { Room }

// A step keeps what it replaced, for Undo to bring back. A move goes on with the same game, so the
// count of hints isn't its to restore. A restart sets a whole game aside, along with its count.
type Step = move(before: Game) | restart(before: Game, hint_count: Int)

// `hint_count` is for the game in play, and `hint` is what the footman has said since the last
// move, Undo or Restart.
pub type Attempts {
  pub readonly game: Game,
  pub readonly hint_count: Int = 0,
  pub readonly hint: Advice? = none,
  steps: List<Step> = [],
}
  // Undo can't reach a restart until the moves made since have been undone.
  claim every i, step in @steps {
    after = if i + 1 < @steps.size { @steps[i + 1].before() } else { @game }
    step is :move(_) or after.moves.is_empty()
  }

spec fn Step.before(self) -> Game {
  match self {
    :move(before) | :restart(before, _) => before
  }
}

pub fn Attempts.new(room: Room) -> Attempts {
  claim result.game == room.new_game() and result.hint_count == 0
  claim not result.can_undo() and result.hint is none

  Attempts { game: room.new_game() }
}

pub fn Attempts.can_undo(self) -> Bool { not @steps.is_empty() }

pub fn Attempts.can_restart(self) -> Bool { not @game.moves.is_empty() }

pub fn Attempts.hear(edit self, advice: Advice) {
  claim @hint == some(advice)
  claim @hint_count == old @hint_count + (if old @hint is none { 1 } else { 0 })

  // A hint is free, and isn't a step for Undo to take back.
  claim identical(@game, old @game) and identical(@steps, old @steps)

  if @hint is none { @hint_count += 1 }
  @hint = advice
}

// Each of these three returns false if it has done nothing.
pub fn Attempts.play(edit self, move: Move) -> Bool {
  claim result == old @game.allows(move)
  claim if result {
    @game.moves == old @game.moves + [move] and @undone() == (old @game, old @hint_count)
  }

  claim if result { @hint is none } else { identical(self, old self) }
  claim @hint_count == old @hint_count

  before = copy @game
  if not @game.play(move) { return false }
  @steps.push(:move(before))
  @hint = none
  true
}

pub fn Attempts.restart(edit self, room: Room) -> Bool {
  claim result == not old @game.moves.is_empty()
  claim if result {
    @game == room.new_game() and @hint_count == 0 and @hint is none
  }

  claim if not result { identical(self, old self) }

  // A slip onto Restart never costs a game, even one that's been won or lost.
  claim if result { @undone() == (old @game, old @hint_count) }

  if not @can_restart() { return false }
  before = replace(edit @game, room.new_game())
  @steps.push(:restart(before, @hint_count))
  (@hint_count, @hint) = (0, none)
  true
}

pub fn Attempts.undo(edit self) -> Bool {
  claim result == old @can_undo()
  claim if result { @hint is none } else { identical(self, old self) }

  // Undoing a move doesn't take a hint back.
  claim if not old @game.moves.is_empty() { @hint_count == old @hint_count }

  step = @steps.pop() else return false
  match take step {
    :move(before) => @game = before
    :restart(before, hint_count) => (@game, @hint_count) = (before, hint_count)
  }

  @hint = none
  true
}

// The game and the count of hints that Undo would leave in play.
spec fn Attempts.undone(self) -> (Game, Int) {
  var after = copy self
  _ = after.undo()
  (after.game, after.hint_count)
}
