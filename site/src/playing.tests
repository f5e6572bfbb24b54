// Steps that the page tests share.
import test_tabs { BrowserTab, css, open_blank_tab, open_tab, wait }
import ./advice { advise }
import ./garments { Garment, Slot, Style }
import ./hall { Hall, Move }
import ./party { Kind, Party }
import ./room { Room }
import ./speaker { Speaker }

// With the real speaker, any test that makes a move would need Chromium.
pub data Silence {}

pub Silence is Speaker {
  fn ring(self, _pitch: Int) {}
}

pub fn open_phone() -> BrowserTab {
  tab = open_blank_tab()
  tab.add_touch_screen()
  tab.resize(375, 700)
  tab.visit("/")
  tab
}

pub fn seat_selector(mark: Str) -> Text { "[data-mark='{mark}']" }

// The seat that has this letter or digit in the room's plan.
pub fn seat_at(mark: Str) -> Text { css(seat_selector(mark)) }

pub fn in_seat(mark: Str, part: Str) -> Text { css("{seat_selector(mark)} {part}") }

pub fn mark_at(hall: Hall, seat: Int) -> Text { "{hall.seats[seat].mark}" }

// Lets a round's garments land, which takes a second at most.
pub fn let_land() { wait(1100ms) }

// Lets the footman answer.
pub fn let_answer() { wait(100ms) }

// Clicks a seat, and lets the round play out.
pub fn choose(tab: BrowserTab, mark: Str) {
  tab.click(seat_at(mark))
  let_land()
}

pub fn give(tab: BrowserTab, garment: Str, mark: Str) {
  tab.click(css(".pocket:nth-of-type({(bag(tab).find(garment) else panic("no {garment}")) + 1})"))
  choose(tab, mark)
}

// Picks what the move needs and points at its seat, which is returned for you to click.
pub fn aim(tab: BrowserTab, hall: Hall, move: Move) -> Text {
  if move is :trade(_, garment) {
    tab.press("{(hall.bag.find(garment) else panic("that isn't in the bag")) + 1}")
  }

  seat = seat_at(mark_at(hall, move.seat()))
  tab.hover(css("h1"))
  tab.hover(seat)
  seat
}

pub data Worn { mark: Char, garment: Garment }

// The garments that are drawn inside an element, which belongs to the guest with this mark.
fn garments_in(tab: BrowserTab, selector: Str, mark: Char) -> List<Worn> {
  Slot.all.filter_map(slot => {
    target = css("{selector} [data-slot={slot.name}]")
    if tab.count(target) == 0 { return none }
    style = Style.from_name(try tab.attribute(target, "data-style")) else panic("no such style")
    some(Worn { mark, garment: Garment { slot, style } })
  })
}

// What each guest is drawn in, in the order of the plan.
pub fn drawn(tab: BrowserTab, plan: Hall) -> List<Worn> {
  plan.seats.flat_map(seat => garments_in(tab, seat_selector("{seat.mark}"), seat.mark))
}

// What's in each guest's bubble, in the order of the alphabet.
pub fn bubbles(tab: BrowserTab) -> List<Worn> {
  "ABCDEFGHIJKL".bytes.flat_map(mark => garments_in(tab, "[data-thinker={Char(mark)}]", Char(mark)))
}

// The guests whose bubbles hold a hat of this style.
pub fn thinking_of(tab: BrowserTab, style: Str) -> Text {
  thought = "[data-slot=hat][data-style={style}]"
  "ABCDE".bytes
    .filter(mark => tab.count(css("[data-thinker={Char(mark)}] {thought}")) > 0)
    .utf8_lossy()
}

// Whether the elements that match `kind` are just these. Two questions are quicker than dozens.
pub fn has_exactly(tab: BrowserTab, kind: Str, selectors: [Text]) -> Bool {
  tab.count(css(kind)) == selectors.size
    and (selectors.is_empty() or tab.count(css(selectors.join(", "))) == selectors.size)
}

pub fn garment_selector(garment: Garment) -> Text {
  "[data-slot={garment.slot.name}][data-style={garment.style.name}]"
}

pub fn clothes_in(hall: Hall) -> List<Text> {
  hall.seats.flat_map(seat => {
    place = seat_selector("{seat.mark}")
    Slot.all.filter_map(slot => "{place} {garment_selector((try seat.guest).attire.garment(slot))}")
  })
}

// Whether the page says that you're in the chair that you have in this hall.
pub fn shows_your_seat(tab: BrowserTab, hall: Hall) -> Bool {
  tab.count(css("{seat_selector(mark_at(hall, hall.your_seat))}[aria-label^='You,']")) == 1
}

pub fn bag(tab: BrowserTab) -> List<Text> { tab.texts(css(".pocket")) }

pub fn status(tab: BrowserTab) -> Text { tab.texts(css(".remarks")).join("") }

// The marks of the seats that match a selector, in the order of the alphabet.
pub fn marks(tab: BrowserTab, selector: Str) -> Text {
  "123ABCDEFGHIJKL".bytes
    .filter(mark => tab.count(css(seat_selector("{Char(mark)}") + selector)) > 0)
    .utf8_lossy()
}

// The marks of the guests who are drawn in your garment.
pub fn converts(tab: BrowserTab, slot: Slot) -> Text {
  marks(tab, " .worn[data-slot={slot.name}][data-style=bedtime]")
}

pub fn countdown(tab: BrowserTab) -> List<Text> { tab.texts(css(".countdown > *")) }

// Wins the first room in par.
pub fn dress_the_duke(tab: BrowserTab) {
  for garment in ["Nightcap", "Pajamas", "Slippers"] { give(tab, garment, "D") }
  choose(tab, "2")
}

// Wastes moves in the first room, by going to the other chair and back.
pub fn fidget(tab: BrowserTab, moves: Int) {
  for move in 0..moves {
    choose(tab, if move % 2 == 0 { "2" } else { "1" })
  }
}

// Loses a room that has just been entered, by going to another chair and back.
pub fn run_out_of_time(tab: BrowserTab, room: Room) {
  hall = room.hall
  other = hall.seats.find_where(it => it.guest is none and it != hall.seats[hall.your_seat])
    else panic("a room has two chairs")
  for move in 0..room.deadline() {
    tab.click(seat_at(mark_at(hall, if move % 2 == 0 { other } else { hall.your_seat })))
  }

  let_land()
  expect tab.is_visible("You have been noticed")
}

// This opens at the rooms if you're in one, and otherwise at the parties.
pub fn open_directory(tab: BrowserTab) { tab.click(css("header button", showing: "Room")) }

pub fn list_rooms(tab: BrowserTab) {
  open_directory(tab)
  if tab.count(css(".room")) == 0 { tab.click("Rooms") }
}

// The total of crowns, what's said of the first two rooms, and then each room that's marked.
pub fn scores(tab: BrowserTab) -> List<Text> {
  list_rooms(tab)
  found = tab.texts(css(".total, .room:nth-of-type(-n + 2) small"))
    + tab.texts(css(".room:has(.unaided) strong"))
  tab.click("Close")
  found
}

pub fn enter(tab: BrowserTab, room: Int) {
  list_rooms(tab)
  tab.click(css(".room:nth-of-type({room})"))
}

// Lets a party's guests arrive.
pub fn let_in() { wait(100ms) }

pub fn open_party(code: Str) -> BrowserTab {
  tab = open_tab("/?party={code}")
  let_in()
  tab
}

// The name of the room or party, and the count of its moves.
pub fn whereabouts(tab: BrowserTab) -> Text {
  tab.texts(css("main h2, .countdown span")).join(": ")
}

// Asks for a hint, and returns what the footman says.
pub fn ask(tab: BrowserTab) -> Text {
  tab.click("Hint")
  let_answer()
  status(tab)
}

// Wins a room that has just been entered, in par and by the moves that hints would give.
pub fn win_unaided(tab: BrowserTab, room: Room) {
  var game = room.new_game()
  while game.outcome() == :playing {
    :play(move, _) = advise(room.hall, game) else panic("a room can be won")
    tab.click(aim(tab, game.hall, move))
    let_land()
    expect game.play(move)
  }
}

pub fn follow_hints(tab: BrowserTab, moves: Int) {
  for _ in 0..moves {
    tab.click("Hint")
    let_answer()
    if tab.count(css(".pocket.hinted")) > 0 { tab.click(css(".pocket:nth-child(1 of .hinted)")) }
    choose(tab, marks(tab, ".hinted"))
  }
}

pub fn list_parties(tab: BrowserTab) {
  open_directory(tab)
  tab.click(css("[role=tab]", text: "Parties"))
}

pub fn ask_for(tab: BrowserTab, kind: Kind, number: Str) {
  list_parties(tab)
  tab.type("Kind", kind.title)
  tab.type("Number", number)
  tab.click("Enter")
}

pub fn attend(tab: BrowserTab, party: Party) {
  ask_for(tab, party.kind, "{party.number}")
  let_in()
}

pub fn recent(tab: BrowserTab) -> List<Text> {
  list_parties(tab)
  names = tab.texts(css(".recent strong"))
  expect tab.is_visible("You haven't been to a party yet.") == names.is_empty()
  tab.click("Close")
  names
}
