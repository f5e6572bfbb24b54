// What's remembered between visits: the best score in each room, and where you left off.
import json { Json }
import ./palace { rooms }

// Rooms are known by name, so that a later version can put them in another order.
pub data Progress { fewest_moves: Map<Text, Int> = Map(), last_room: Text = "" }

Progress is Json

pub fn Progress.record_win(edit self, room: Str, moves: Int) {
  claim @fewest_moves.get(room) == some(min(moves, old @fewest_moves.get(room) else moves))

  // Playing again never spoils a score, in this room or in another.
  claim every name, best in old @fewest_moves {
    @fewest_moves.get(name) is some(now) and now <= best
  }

  // No other room gains, loses or changes a score, and you haven't left this one.
  claim every other: Text { other == room or @fewest_moves.get(other) == old @fewest_moves.get(other) }
  claim @last_room == old @last_room

  @fewest_moves[room] = min(moves, @fewest_moves.get(room) else moves)
}

// It's zero for a room that hasn't been won.
pub fn Progress.crowns(self, room_index: Int) -> Int {
  room = rooms[room_index]
  @fewest_moves.get(room.name).map(moves => room.crowns_for(moves)) else 0
}

pub fn Progress.total_crowns(self) -> Int {
  List.filled_by(rooms.size, index => @crowns(index)).sum()
}

pub fn Progress.last_room_index(self) -> Int {
  rooms.find_where(room => room.name == @last_room) else 0
}
