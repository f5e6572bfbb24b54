// What's remembered between visits: the best score in each room or party, whether it's been won
// unaided, and where you left off.
import json { Json }
import ./palace { rooms }
import ./party { Kind, Party, PartyNumber, last_number }
import ./room { Scorecard }
import ./venue { Venue }

const most_recent = 5

// Rooms are known by name, so that a later version can put them in another order. The scores are
// private, since saved text can hold any number and only `best` knows which to believe.
pub type Progress {
  fewest_moves: Map<Text, Int> = Map(),
  unaided: Set<Text> = Set(),
  pub readonly last_entered: Text = "",
  pub readonly recent: List<Party> = [],
}

// Players already have the field saved as "last_room", though it may name a party.
pub Progress is Json { last_entered as "last_room" }

pub fn Progress.new() -> Progress { Progress {} }

// A saved score that no game in the room could give counts as none.
pub fn Progress.best(self, card: Scorecard) -> Int? {
  claim every moves: Int {
    (result == some(moves))
      == (@fewest_moves.get(card.name) == some(moves) and card.par <= moves <= card.par + 3)
  }

  moves = try @fewest_moves.get(card.name)
  if card.is_possible_score(moves) { moves } else { none }
}

// No game could give a mark without a best of par, so a saved one counts only beside that.
pub fn Progress.is_unaided(self, card: Scorecard) -> Bool {
  claim result == (@unaided.has(card.name) and @crowns(card) == 3)

  @unaided.has(card.name) and @best(card) == some(Int(card.par))
}

pub fn Progress.record_win(edit self, card: Scorecard, moves: Int, hints: Int) {
  require card.is_possible_score(moves)
  claim @best(card) == some(min(moves, old @best(card) else moves))

  // No other room gains, loses or changes a score, and you haven't left this one.
  claim every other: Text {
    other == card.name or @fewest_moves.get(other) == old @fewest_moves.get(other)
  }

  claim @last_entered == old @last_entered and @recent == old @recent

  // Just a win in par with no hints earns the mark, and no later win takes it away.
  claim @is_unaided(card) == (old @is_unaided(card) or (moves == card.par and hints == 0))

  // No win gives or takes a mark anywhere else.
  claim every other: Scorecard {
    other.name == card.name or @is_unaided(other) == old @is_unaided(other)
  }

  // A saved mark that wasn't believed is dropped, or a hinted win in par would bring it to life.
  if card.is_unaided_win(moves, hints) {
    @unaided.add(card.name)
  } else if not @is_unaided(card) {
    @unaided.swap_remove(card.name)
  }

  @fewest_moves[card.name] = min(moves, @best(card) else moves)
}

pub fn Progress.crowns(self, card: Scorecard) -> Int {
  claim result == if @best(card) is some(moves) { card.crowns_for(moves) } else { 0 }

  @best(card).map(moves => card.crowns_for(moves)) else 0
}

pub fn Progress.total_crowns(self) -> Int { rooms.sum(room => @crowns(room.card())) }

pub fn Progress.enter(edit self, venue: Venue) {
  // Going somewhere never changes a score or a mark, and only a party changes "Recent".
  claim identical(@fewest_moves, old @fewest_moves) and identical(@unaided, old @unaided)
  claim if venue is :party(party) { @recent.first() == some(party) } else { @recent == old @recent }

  match venue {
    :room(_) => @last_entered = venue.name()
    :party(party) => @attend(party)
  }
}

pub fn Progress.attend(edit self, party: Party) {
  claim @last_entered == party.name() and identical(@fewest_moves, old @fewest_moves)
  claim identical(@unaided, old @unaided)

  // It's now the newest, and the four latest others follow in the order that they had.
  spec earlier = (old @recent).filter(other => other != party)
  claim @recent == [party] + earlier[..min(earlier.size, 4)]

  @last_entered = party.name()
  @recent = [party] + @recent.filter(other => other != party)
  @recent.truncate(most_recent)
}

// The first party of a kind that you haven't won, counting up from `start` and then down from it.
pub fn Progress.unwon_party(self, kind: Kind, start: PartyNumber) -> Party? {
  claim if result is some(party) {
    party.kind == kind and @best(party.card()) is none
  } else {
    every number in 1..=999_999 { @has_won(kind, number) }
  }

  for number in start..=last_number {
    if not @has_won(kind, number) { return Party { kind, number } }
  }

  for number in reverse 1..start {
    if not @has_won(kind, number) { return Party { kind, number } }
  }

  none
}

fn Progress.has_won(self, kind: Kind, number: PartyNumber) -> Bool {
  @best(Party { kind, number }.card()) is not none
}
