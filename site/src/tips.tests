// Checks each room's tip against every way of winning that room in par.
//
// A test finds its room by the words of the tip, so a tip can't change without its test.
import ./game { is_won_by }
import ./garments { Slot, fashion, pajamas }
import ./hall { Hall, Move }
import ./helpers { initials, nightcap, sit, trade }
import ./palace { rooms }
import ./plan { seat_marked }
import ./room { Room }
import ./solver { Solver, legal_moves }
import ./turn { Imitation, Turn, turn_of }

fn room_that_says(tip: Str) -> Room {
  rooms.first_where(room => room.tip == tip) else panic("no room has the tip “{tip}”")
}

fn par_wins(room: Room) -> List<List<Turn>> {
  var solver = Solver()
  found = wins_within(edit solver, room.hall, room.par)
  expect not found.is_empty()
  found
}

fn wins_within(edit solver: Solver, hall: Hall, moves: Int) -> List<List<Turn>> {
  if hall.is_ordinary() { return [[]] }
  if solver.solve(hall, moves) is none { return [] }
  var found = List<List<Turn>>()
  for move in legal_moves(hall) {
    turn = turn_of(hall, move)
    for rest in wins_within(edit solver, turn.midway.after_imitation(), moves - 1) {
      found.push([turn] + rest)
    }
  }

  found
}

fn mark_of(turn: Turn) -> Char { turn.before.seats[turn.move.seat()].mark }

// The guests and chairs that are chosen, as in "DD2".
fn route(turns: [Turn]) -> Text { turns.map(turn => "{mark_of(turn)}").join("") }

// The turn in which you first give away your garment for this slot.
fn first_gift(win: [Turn], slot: Slot) -> Turn {
  win.first_where(turn => turn.move is :trade(_, given) and given == pajamas.garment(slot))
    else panic("that garment is never given")
}

// Someone copies you, and wouldn't have if your chair had held one of the court.
fn tips_the_balance(turn: Turn) -> Bool {
  turn.imitations.any(imitation => {
    models = turn.models(imitation)
    seen = turn.midway.guest(imitation.seat).map(guest => turn.midway.seen_by(guest).size) else 0
    models.has(turn.midway.your_seat) and 2 * (models.size - 1) <= seen
  })
}

// You take one of your own garments from a guest, who copies it again in that very round.
fn borrows_back(turn: Turn) -> Bool {
  (seat, garment) = turn.taken() else return false
  garment.style == :bedtime and turn.imitations.has(Imitation { seat, garment })
}

fn watchers(hall: Hall, mark: Char) -> Text {
  seat = seat_marked(hall.seats, mark)
  hall.seats
    .filter(it => it.guest is some(guest) and guest.watches.has(seat))
    .map(it => "{it.mark}")
    .join("")
}

// The three spares, given to the Duke in each of the six orders.
fn gifts_to_the_duke(hall: Hall) -> List<List<Move>> {
  [[0, 1, 2], [0, 2, 1], [1, 0, 2], [1, 2, 0], [2, 0, 1], [2, 1, 0]].map(order => {
    order.map(pocket => trade(hall, 'D', hall.bag[pocket]))
  })
}

// Two rooms with one tip would share a test, and a thirteenth would have none until it's written.
test "there are twelve rooms, and no two have the same tip" {
  expect rooms.size == 12 and Set.of(rooms.map(room => room.tip)).size == 12
}

// These words of a tip ask for so many moves, each at one of these guests or chairs.
data Step { words: Text, marks: Text, moves: Int = 1 }

fn steps_named(room: Room) -> List<Step> {
  match room.name {
    "The Cloakroom" => [
      Step { words: "Give him all three spares", marks: "D", moves: 3 },
      Step { words: "change seat", marks: "2" },
    ]
    "The Portrait Gallery" => [
      Step { words: "Give the Archbishop's camp a nightcap", marks: "AB" },
      Step { words: "take the chair", marks: "2" },
      Step { words: "give the other camp one", marks: "DE" },
    ]
    "The Orangery" => [
      Step { words: "Three fashions can travel at once, from one guest", marks: "D", moves: 3 },
      Step { words: "from both chairs", marks: "12", moves: 2 },
    ]
    "The Throne Room" => [
      Step { words: "Start the fashions in the middle", marks: "FG", moves: 3 },
      Step { words: "come back", marks: "1" },
      Step { words: "help them along", marks: "DH", moves: 2 },
    ]

    // These tips name one step at most, or things to do at the same time.
    "The Grand Staircase" | "The Antechamber" | "The Library" | "The North Terrace" => []
    "The Council Chamber" | "The Music Room" | "The Hall of Mirrors" | "The Banqueting Hall" => []
    else => panic("list the steps in the tip of {room.name}")
  }
}

// Other moves may come between the steps.
fn follows(win: [Turn], steps: [Step]) -> Bool {
  wanted = steps.flat_map(step => List.filled(step.moves, step.marks))
  var done = 0
  for turn in win {
    if wanted.get(done) is some(marks) and marks.contains("{mark_of(turn)}") { done += 1 }
  }

  done == wanted.size
}

test "every tip's steps, in the order written, fit a win in par" {
  set_time_limit(120s)
  for room in rooms {
    tip = room.tip else panic("a room has a tip")
    steps = steps_named(room).sorted_by(step => {
      tip.find_bytes(step.words) else panic("“{tip}” doesn't say “{step.words}”")
    })

    if steps.is_empty() { continue }
    if not par_wins(room).any(win => follows(win, steps)) { panic("no win in par fits “{tip}”") }
  }
}

test "the Cloakroom's tip wins in par, in any order" {
  room = room_that_says(
    "Everyone here watches the Duke, and two of them watch you too. Give him all three spares, then change seat while it sinks in."
  )
  hall = room.hall
  expect watchers(hall, 'D') == "ABCE" and watchers(hall, hall.seats[hall.your_seat].mark) == "AC"
  for gifts in gifts_to_the_duke(hall) {
    expect is_won_by(room.new_game(), gifts + [sit(hall, '2')]) and gifts.size + 1 == room.par
  }
}

test "on the Grand Staircase, a watched chair that you move to tips the balance" {
  room = room_that_says(
    "Some guests watch a chair. While you sit in it, you count as one of the people they see."
  )
  for win in par_wins(room) {
    expect win.any(turn => turn.move is :sit(_) and tips_the_balance(turn))
  }
}

test "in the Antechamber, the hat and the outfit go to different guests from different seats" {
  room = room_that_says(
    "The right guest for a hat may be the wrong one for an outfit. Try another seat."
  )
  for win in par_wins(room) {
    (hat, outfit) = (first_gift(win, :hat), first_gift(win, :outfit))
    expect mark_of(hat) != mark_of(outfit) and hat.before.your_seat != outfit.before.your_seat
  }
}

test "in the Portrait Gallery, each camp gets a nightcap, and the Countess copies you" {
  room = room_that_says(
    "Give the Archbishop's camp a nightcap, take the chair the Countess watches, then give the other camp one."
  )
  countess = seat_marked(room.hall.seats, 'C')
  expect initials(room.hall, :hat) == "ddmnn"
  for mark in ['A', 'E', '2'] { expect watchers(room.hall, mark).contains("C") }
  wins = par_wins(room)
  expect wins.map(win => route(win)).sorted() == ["2EB", "A2E"]
  for win in wins {
    given = route(win.filter(turn => turn.move is :trade(_, garment) and garment == nightcap))
    expect given.bytes.count(mark => mark is 'A' | 'B') == 1
    expect given.bytes.count(mark => mark is 'D' | 'E') == 1
    expect win.any(
      turn => tips_the_balance(turn)
        and turn.imitations.has(Imitation { seat: countess, garment: nightcap })
    )
  }
}

test "in the Orangery, the spares go to one guest in any order, and then both chairs help" {
  room = room_that_says(
    "Three fashions can travel at once, from one guest and in any order. Then help them along from both chairs."
  )
  wins = par_wins(room)
  for gifts in gifts_to_the_duke(room.hall) {
    expect wins.any(win => win[..3].map(turn => turn.move) == gifts)
  }

  for win in wins {
    expect route(win[..5]) == "DDD21" and tips_the_balance(win[3]) and tips_the_balance(win[4])
    expect win.any(turn => Set.of(turn.imitations.map(it => it.garment.slot)).size == 3)
  }
}

test "in the Library, a nightcap is borrowed back and given again" {
  room = room_that_says(
    "Trade a court hat to get a nightcap back, from someone who will only copy it again."
  )
  for win in par_wins(room) {
    borrowed = win.find_where(turn => borrows_back(turn)) else panic("nothing is borrowed")
    expect first_gift(win[borrowed + 1..], :hat).before.bag == [nightcap]
  }
}

test "on the North Terrace, every chair is watched, and each change of seat tips the balance" {
  room =
    room_that_says("Every chair here is watched. Be in the right one as the fashion passes it.")
  for seat in room.hall.seats {
    if seat.guest is none { expect watchers(room.hall, seat.mark) != "" }
  }

  for win in par_wins(room) {
    changes = win.filter(turn => turn.move is :sit(_))
    expect changes.size >= 2 and changes.all(turn => tips_the_balance(turn))
  }
}

test "in the Council Chamber, a court outfit splits a vote that would have gone against you" {
  room = room_that_says(
    "A guest who sees no majority keeps what they have. A court outfit can split the vote."
  )
  for win in par_wins(room) {
    expect win.any(turn => {
      turn.move is :trade(_, given)
        and given.slot == :outfit
        and given.style != :bedtime
        and turn.midway.seats.any(seat => {
          seat.guest is some(guest)
            and guest.attire.outfit == :bedtime
            and fashion(turn.before.seen_by(guest), :outfit) is some(style)
            and style != :bedtime
            and fashion(turn.midway.seen_by(guest), :outfit) is none
        })
    })
  }
}

test "in the Music Room, each spare goes to a different guest" {
  room =
    room_that_says("You have one spare of each kind, and each of them suits a different guest.")
  expect room.hall.bag == Slot.all.map(slot => pajamas.garment(slot))
  for win in par_wins(room) {
    expect Set.of(Slot.all.map(slot => mark_of(first_gift(win, slot)))).size == 3
  }
}

// Whether a guest sees a garment that they aren't wearing on just so many of four people.
fn is_seen_by_four(turn: Turn, wearers: Int) -> Bool {
  turn.midway.seats.any(seat => {
    guest = seat.guest else return false
    seen = turn.midway.seen_by(guest)
    seen.size == 4 and Slot.all.any(slot => {
      styles = seen.map(it => it.style(slot)).filter(style => style != guest.attire.style(slot))
      styles.any(style => styles.count(other => other == style) == wearers)
    })
  })
}

test "in the Hall of Mirrors, guests see both two of four and three of four" {
  room = room_that_says(
    "Two out of four is no majority. A guest who sees four people needs three to agree."
  )
  for win in par_wins(room) {
    expect win.any(turn => is_seen_by_four(turn, 2)) and win.any(turn => is_seen_by_four(turn, 3))
  }
}

test "in the Banqueting Hall, something is borrowed back while the other fashions spread" {
  room = room_that_says(
    "You will need to borrow something back, and keep the other fashions moving meanwhile."
  )
  for win in par_wins(room) {
    borrowed = win.find_where(turn => borrows_back(turn)) else panic("nothing is borrowed")
    (_, garment) = win[borrowed].taken() else panic("borrowing is a trade")
    expect first_gift(win[borrowed + 1..], garment.slot).before.bag.has(garment)
    for slot in Slot.all {
      expect win[borrowed..].any(
        turn => turn.imitations.any(it => it.garment == pajamas.garment(slot))
      )
    }
  }
}

test "in the Throne Room, the fashions start from chair 3, and are helped from chair 1" {
  set_time_limit(120s)
  room = room_that_says(
    "Start the fashions in the middle of the room, then come back and help them along from the chair in the corner."
  )
  for win in par_wins(room) {
    expect mark_of(win[0]) == '3' and route(win[4..7]) == "1DD"
    for slot in Slot.all {
      expect first_gift(win[1..4], slot).before.your_seat == win[0].move.seat()
    }

    expect win[5..7].all(turn => turn.move is :trade(_, given) and given.style == :bedtime)
  }
}
