// What the page calls things, and the sentences that it makes from them.
import ./cast { courtier }
import ./garments { Attire, Garment, Slot, Style }
import ./hall { Hall }

table name_of(slot: Slot, style: Style) -> Str {
  :hat    | :bedtime  => "nightcap"
  :hat    | :noble    => "coronet"
  :hat    | :military => "bicorne"
  :hat    | :dandy    => "top hat"
  :outfit | :bedtime  => "pajamas"
  :outfit | :noble    => "ermine robe"
  :outfit | :military => "uniform"
  :outfit | :dandy    => "tailcoat"
  :shoes  | :bedtime  => "slippers"
  :shoes  | :noble    => "buckled shoes"
  :shoes  | :military => "boots"
  :shoes  | :dandy    => "curly shoes"
}

pub fn garment_name(garment: Garment) -> Text { name_of(garment.slot, garment.style) }

// Joins words as in "a, b and c".
pub fn listing(words: [Text]) -> Text {
  last = words.last() else return ""
  if words.size == 1 { last } else { "{words[..words.size - 1].join(", ")} and {last}" }
}

// Whoever is in a seat, as in the middle of a sentence.
pub fn occupant(hall: Hall, seat: Int) -> Text {
  mark = hall.seats[seat].mark
  if seat == hall.your_seat { return "you" }
  if hall.is_free(seat) { "chair {mark}" } else { "the {courtier(mark).title}" }
}

// All that the picture of a seat shows, for someone who can't see it.
pub fn seat_label(hall: Hall, seat: Int) -> Text {
  mark = hall.seats[seat].mark
  if seat == hall.your_seat { return "You, in chair {mark}" }
  guest = hall.guest(seat) else return "Empty chair {mark}"
  watched = listing(guest.watches.map(other => occupant(hall, other)))
  "{courtier(mark).title}, in {attire_name(guest.attire)}, watching {watched}"
}

fn attire_name(attire: Attire) -> Text {
  listing(Slot.all.map(slot => garment_name(attire.garment(slot))))
}
