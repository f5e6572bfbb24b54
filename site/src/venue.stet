// Somewhere to play.
import ./palace { room_named, rooms }
import ./party { Party, party_named }

// `index` is a place in the palace's `rooms`.
pub type Venue = room(index: Int) | party(Party)

pub fn Venue.name(self) -> Text {
  match self {
    :room(index) => rooms[index].name
    :party(party) => party.name()
  }
}

pub fn Venue.as_party(self) -> Party? {
  if self is :party(party) { party } else { none }
}

pub fn Venue.is_throne_room(self) -> Bool { self == :room(rooms.size - 1) }

pub fn venue_named(name: Str) -> Venue? {
  if room_named(name) is some(index) {
    Venue.room(index)
  } else {
    Venue.party(try party_named(name))
  }
}
