// What the page calls things, and the sentences that it makes from them.
import ./advice { Advice }
import ./cast { courtier }
import ./garments { Attire, Garment, Slot, Style, fashion }
import ./hall { Guest, Hall, Move }
import ./turn { Imitation, Turn, copy_counts }

table name_of(slot: Slot, style: Style) -> Str {
  :hat    | :bedtime  => "nightcap"
  :hat    | :noble    => "coronet"
  :hat    | :military => "bicorne"
  :hat    | :dandy    => "top hat"
  :outfit | :bedtime  => "pajamas"
  :outfit | :noble    => "ermine robe"
  :outfit | :military => "uniform"
  :outfit | :dandy    => "tailcoat"
  :shoes  | :bedtime  => "slippers"
  :shoes  | :noble    => "buckled shoes"
  :shoes  | :military => "boots"
  :shoes  | :dandy    => "curly shoes"
}

pub fn garment_name(garment: Garment) -> Text { name_of(garment.slot, garment.style) }

// Joins words as in "a, b and c".
pub fn listing(words: [Text]) -> Text {
  last = words.last() else return ""
  if words.size == 1 { last } else { "{words[..words.size - 1].join(", ")} and {last}" }
}

// Whoever is in a seat, as in the middle of a sentence.
pub fn occupant(hall: Hall, seat: Int) -> Text {
  mark = hall.seats[seat].mark
  if seat == hall.your_seat { return "you" }
  if hall.is_free(seat) { "chair {mark}" } else { "the {courtier(mark).title}" }
}

// All that the picture of a seat shows, for someone who can't see it.
pub fn seat_label(hall: Hall, seat: Int) -> Text {
  mark = hall.seats[seat].mark
  if seat == hall.your_seat { return "You, in chair {mark}" }
  guest = hall.guest(seat) else return "Empty chair {mark}"
  "{courtier(mark).title}, in {attire_name(guest.attire)}, watching {watch_list(hall, guest)}"
}

pub fn watch_list(hall: Hall, guest: Guest) -> Text {
  listing(guest.watches.map(seat => occupant(hall, seat)))
}

pub fn audience(hall: Hall, seat: Int) -> Text {
  var watchers = List<Text>()
  for other in 0..hall.seats.size {
    if hall.guest(other) is some(guest) and guest.watches.has(seat) {
      watchers.push(occupant(hall, other))
    }
  }

  "Watched by {if watchers.is_empty() { "nobody" } else { listing(watchers) }}."
}

// What a guest will do about one slot, and why. Once the game is over, no round will follow.
pub fn decision(attire: Attire, seen: [Attire], slot: Slot, is_over: Bool) -> Text {
  worn = garment_name(attire.garment(slot))
  style = fashion(seen, slot) else return "No majority: keeps the {worn}"
  if style == attire.style(slot) {
    "Agrees: keeps the {worn}"
  } else if is_over {
    "Would have copied the {name_of(slot, style)}"
  } else {
    "Copies the {name_of(slot, style)}"
  }
}

fn attire_name(attire: Attire) -> Text {
  listing(Slot.all.map(slot => garment_name(attire.garment(slot))))
}

pub fn capitalized(text: Str) -> Text { "{text[..1].upper_ascii()}{text[1..]}" }

// What you did, and what the court made of it.
pub fn report(turn: Turn) -> Text {
  deed = match turn.move {
    :sit(seat) => "You move to {occupant(turn.before, seat)}."
    :trade(seat, garment) => {
      (_, taken) = turn.taken() else panic("a trade needs a guest")
      who = occupant(turn.before, seat)
      "You give {who} your {garment_name(garment)}, and bag the {garment_name(taken)}."
    }
  }

  "{deed} {reaction(turn.imitations)}"
}

fn reaction(imitations: [Imitation]) -> Text {
  if imitations.is_empty() { return "Nobody copies anything." }
  var parts = List<Text>()
  for garment, count in copy_counts(imitations) {
    guests = if parts.is_empty() { count.with_noun("guest", "guests") } else { "{count}" }
    verb = if count == 1 { "copies" } else { "copy" }
    parts.push("{guests} {verb} the {garment_name(garment)}")
  }

  "{listing(parts)}."
}

// Why choosing this seat isn't a move.
pub fn refusal(hall: Hall, seat: Int, held: Garment?) -> Text {
  if seat == hall.your_seat { return "That's you. You're keeping your own pajamas on." }
  who = capitalized(occupant(hall, seat))
  if not hall.is_beside_you(seat) { return "{who} is too far away to trade with from this seat." }
  garment = held else return "{who} will trade. Pick something from your bag first."
  "{who} is already wearing the {garment_name(garment)}."
}

pub fn whisper(hall: Hall, advice: Advice) -> Text {
  words = match advice {
    :take_back(moves) => "It can't be done from here. Undo {moves.with_noun("move", "moves")}."
    :play(move, moves_to_win) => {
      "{instruction(hall, move)} You can win in {moves_to_win.with_noun("move", "moves")}."
    }
  }

  "A footman whispers: “{words}”"
}

fn instruction(hall: Hall, move: Move) -> Text {
  match move {
    :sit(seat) => "Move to {occupant(hall, seat)}."
    :trade(seat, garment) => "Give {occupant(hall, seat)} the {garment_name(garment)}."
  }
}
