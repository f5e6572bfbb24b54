// A puzzle, and how a win in it is scored.
import ./game { Game }
import ./hall { Hall }

// The monarch is always this many moves behind a perfect game.
pub const spare_moves = 3

pub const most_crowns = 3

// `par` is the fewest moves that can win the room. A party has no tip.
pub data Room { name: Text, story: Text, tip: Text?, par: u8, hall: Hall }

// All that's needed to keep a room's score. A party has one before its hall has been made.
pub data Scorecard { name: Text, par: u8 }

pub fn Room.card(self) -> Scorecard { Scorecard { name: @name, par: @par } }

pub fn Room.deadline(self) -> Size { Int(@par) + spare_moves }

pub fn Room.new_game(self) -> Game {
  // The monarch arrives three moves after par.
  claim result.hall == @hall and result.moves.is_empty() and result.deadline == @par + 3

  Game(@hall, @deadline())
}

pub fn Scorecard.is_possible_score(self, moves: Int) -> Bool {
  @par <= moves <= Int(@par) + spare_moves
}

pub fn Scorecard.is_unaided_win(self, moves: Int, hints: Int) -> Bool {
  moves == @par and hints == 0
}

pub fn Scorecard.crowns_for(self, moves: Int) -> Int {
  claim if moves == @par { result == 3 }
  claim if moves == @par + 1 { result == 2 }
  claim if moves > @par + 1 { result == 1 }

  if moves <= @par { most_crowns } else if moves == Int(@par) + 1 { 2 } else { 1 }
}
