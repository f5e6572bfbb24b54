// What's remembered between visits: the best score in each room, and where you left off.
import json { Json }
import ./palace { rooms }
import ./room { Room }

// Rooms are known by name, so that a later version can put them in another order. The scores are
// private, since saved text can hold any number and only `best` knows which to believe.
pub type Progress { fewest_moves: Map<Text, Int> = Map(), pub last_room: Text = "" }

pub Progress is Json

pub fn Progress.new() -> Progress { Progress {} }

// A saved score that no game in the room could give counts as none.
pub fn Progress.best(self, room: Room) -> Int? {
  claim every moves: Int {
    (result == some(moves))
      == (@fewest_moves.get(room.name) == some(moves) and room.par <= moves <= room.par + 3)
  }

  moves = try @fewest_moves.get(room.name)
  if room.is_possible_score(moves) { moves } else { none }
}

pub fn Progress.record_win(edit self, room: Room, moves: Int) {
  require room.is_possible_score(moves)
  claim @best(room) == some(min(moves, old @best(room) else moves))

  // Whatever was saved before, a win is never shown as worse than it was, or as better than par.
  claim @best(room) is some(best) and room.par <= best <= moves

  // No other room gains, loses or changes a score, and you haven't left this one.
  claim every other: Text {
    other == room.name or @fewest_moves.get(other) == old @fewest_moves.get(other)
  }

  claim @last_room == old @last_room

  @fewest_moves[room.name] = min(moves, @best(room) else moves)
}

pub fn Progress.crowns(self, room: Room) -> Int {
  claim result == if @best(room) is some(moves) { room.crowns_for(moves) } else { 0 }

  @best(room).map(moves => room.crowns_for(moves)) else 0
}

pub fn Progress.total_crowns(self) -> Int { rooms.sum(room => @crowns(room)) }
