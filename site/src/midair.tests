// Interrupts rounds in every way that a player can, and compares the page with a plain stack of
// games.
import random
import test_tabs { BrowserTab, css, open_tab, wait }
import ./advice { advise }
import ./game { Game, Outcome }
import ./hall { Hall, Move }
import ./palace { rooms }
import ./playing {
  Silence, aim, bag, clothes_in, enter, garment_selector, has_exactly, mark_at, open_directory,
  seat_at, seat_selector, shows_your_seat,
}
import ./solver { Solver, legal_moves }
import ./speaker { Speaker }
import ./turn { Turn, imitations_in, turn_of }
import ./wording { capitalized, garment_name }

with test_tabs, Speaker = Silence {}

// `slip` is a click on a guest with nothing in your hand.
type Step = good_move | any_move(Int) | slip | undo | restart | enter(Int) | reload | hint | pause

// Three of these outlast a round with copies in it, and two outlast a round with none.
const pause = 350ms

type Hint = unasked | asked | heard

// What the page should be showing.
type Expected {
  room: Int = 0,
  games: List<Game> = [rooms[0].new_game()],
  // One count for each game that Restart has set aside, and last the one for the game in play.
  hint_counts: List<Int> = [0],
  best: Map<Int, Int> = Map(),
  unaided: Set<Int> = Set(),
  in_the_air: Turn? = none,
  pauses_left: Int = 0,
  hint: Hint = :unasked,
}

fn Expected.game(self) -> read Game { @games[@games.size - 1] }

fn Expected.hints(self) -> Int { @hint_counts[@hint_counts.size - 1] }

fn Expected.settle(edit self) { (@in_the_air, @hint) = (none, :unasked) }

fn Expected.open(edit self, room: Int) {
  (@room, @games, @hint_counts) = (room, [rooms[room].new_game()], [0])
  @settle()
}

fn Expected.play(edit self, tab: BrowserTab, move: Move) {
  var game = copy @game()
  tab.click(aim(tab, game.hall, move))
  turn = turn_of(game.hall, move)
  if not game.play(move) { return }
  made = game.moves.size
  if game.outcome() == :won { @best[@room] = min(made, @best.get(@room) else made) }
  if game.outcome() == :won and made == rooms[@room].par and @hints() == 0 { @unaided.add(@room) }
  @games.push(game)
  @pauses_left = if turn.imitations.is_empty() { 2 } else { 3 }
  (@in_the_air, @hint) = (turn, :unasked)
}

fn Expected.take_step(edit self, tab: BrowserTab, step: Step) {
  game = copy @game()
  moves = legal_moves(game.hall)
  match step {
    :good_move => {
      var solver = Solver()
      @play(tab, solver.solve(game.hall, game.moves_left())?.first() else moves[0])
    }
    :any_move(choice) => @play(tab, moves[choice % moves.size])
    :slip => tab.click(seat_at("D"))
    :undo => {
      tab.press("u")
      if @games.size == 1 { return }
      _ = @games.pop()
      if game.moves.is_empty() { _ = @hint_counts.pop() }
      @settle()
    }
    :restart => {
      tab.press("r")
      if game.moves.is_empty() { return }
      @games.push(rooms[@room].new_game())
      @hint_counts.push(0)
      @settle()
    }
    :enter(room) => {
      enter(tab, room + 1)
      if room != @room { @open(room) }
    }
    :reload => {
      tab.reload()
      @open(@room)
    }
    :hint => {
      tab.press("h")
      if game.outcome() == :playing and @hint == :unasked { @hint = :asked }
    }
    :pause => {
      wait(pause)
      @pauses_left -= 1
      if @pauses_left <= 0 { @in_the_air = none }
      if @hint == :asked {
        @hint = :heard
        @hint_counts[@hint_counts.size - 1] += 1
      }
    }
  }
}

fn thoughts_in(hall: Hall) -> List<Text> {
  imitations_in(hall)
    .map(it => "[data-thinker={hall.seats[it.seat].mark}] {garment_selector(it.garment)}")
}

fn Expected.check(self, tab: BrowserTab) {
  (room, game) = (rooms[@room], @game())
  hall = game.hall
  is_over = game.outcome() != :playing and @in_the_air is none

  // A seat that's pointed at would show a preview.
  tab.hover(css("h1"))

  // The move counts at once, and a hint when it's answered.
  hints = match @hints() {
    0 => ""
    1 => ", 1 hint"
    else => ", {@hints()} hints"
  }

  expect tab.texts(css("h2, .countdown span"))
    == [room.name, "{game.moves.size} made, par {room.par}{hints}"]
  expect tab.is_disabled("Undo") == (@games.size == 1)
  expect tab.is_disabled("Restart") == game.moves.is_empty()
  expect shows_your_seat(tab, hall)
  if not is_over {
    expect bag(tab) == hall.bag.map(it => capitalized(garment_name(it)))
  }

  // The clothes, the bubbles and the verdict wait for the garments to land.
  expect has_exactly(tab, ".seat .worn", clothes_in(@in_the_air?.midway else hall))
  expect tab.count(css(".bagged .flight")) == Int(@in_the_air?.move is some(:trade(_, _)))
  expect tab.count(css(".copied")) == (@in_the_air?.imitations.size else 0)
  thoughts = if is_over or @in_the_air is not none { [] } else { thoughts_in(hall) }
  expect has_exactly(tab, ".bubble .thought", thoughts)
  verdict = if game.outcome() == :won { ".verdict.won" } else { ".verdict:not(.won)" }
  expect has_exactly(tab, ".verdict", if is_over { [verdict] } else { [] })

  if @hint == :heard and advise(room.hall, game) is :play(move, _) {
    hinted = seat_selector(mark_at(hall, move.seat()))
    expect has_exactly(tab, ".seat.hinted", ["{hinted}.hinted"])
  } else if @hint != :asked {
    expect tab.count(css(".hinted")) == 0
  }
}

// Takes the steps, checking the page after each, and then the scores once everything has landed.
fn Expected.follow(edit self, tab: BrowserTab, steps: [Step]) {
  for step in steps {
    @take_step(tab, step)
    @check(tab)
  }

  for _ in 0..3 { @take_step(tab, :pause) }
  @check(tab)
  open_directory(tab)
  expect tab.texts(css(".room small")) == List.filled_by(rooms.size, room => {
    "Par {rooms[room].par}{@best.get(room).map(best => ", your best {best}") else ""}"
  })

  marked = @unaided.keys().map(room => ".room:nth-of-type({room + 1}) .unaided")
  expect has_exactly(tab, ".room .unaided", marked)
}

const interruptions: List<Step> = [
  :good_move, :any_move(0), :slip, :undo, :restart, :enter(0), :enter(1), :reload, :hint, :pause,
]

// Makes some moves, which have to end in this outcome, and interrupts the last one's round.
fn interrupt(move: Step, times: Int, outcome: Outcome, steps: [Step]) {
  tab = open_tab("/")
  var expected = Expected {}
  for _ in 0..times { expected.take_step(tab, move) }
  expect expected.game().outcome() == outcome and tab.count(css(".flight")) > 0
  expected.follow(tab, steps)
}

test "anything can be done while a trade is being copied, and be followed by a move or an undo" {
  set_time_limit(120s)
  interrupt(:good_move, 2, :playing, [each(interruptions), each(Step.good_move, Step.undo)])
}

test "anything can be done while the winning round is in the air" {
  set_time_limit(120s)
  interrupt(:good_move, 4, :won, [each(interruptions), :good_move])
}

test "anything can be done while the losing round is in the air" {
  set_time_limit(120s)
  interrupt(:any_move(0), 7, :lost, [each(interruptions), :good_move])
}

test "a restart in midair can be undone, whatever the round was about to bring" {
  set_time_limit(120s)
  (move, times, outcome) = each(
    (Step.good_move, 2, Outcome.playing),
    (Step.good_move, 4, Outcome.won),
    (Step.any_move(0), 7, Outcome.lost),
  )
  interrupt(move, times, outcome, [:restart, :undo, :restart, :good_move, :undo, :undo, :undo])
}

test "the page follows a long run of hurried moves, undos, restarts and changes of room" {
  set_time_limit(300s)
  var rng = random.new(each(0..3)), expected = Expected {}
  steps = List.filled_by(80, _ => match rng.below(10) {
    0..=3 => Step.good_move
    4 | 5 => :any_move(rng.below(100))
    6 => :pause
    7 => :enter([0, 1, 3, 6][rng.below(4)])
    else => interruptions[rng.below(interruptions.size)]
  })

  expected.follow(open_tab("/"), steps)
  expect not expected.best.is_empty()
}

test "the count of hints follows a long run of hints, moves, undos and restarts" {
  set_time_limit(300s)
  var rng = random.new(each(0..3)), expected = Expected {}
  steps = List.filled_by(60, _ => rng.below(10)).flat_map(choice => match choice {
    0..=2 => List.filled(1, Step.good_move)
    3 | 4 => [:hint, :pause]
    5 => [:hint]
    6 | 7 => [:undo]
    8 => [:restart]
    else => [:pause]
  })

  expected.follow(open_tab("/"), steps)
  expect expected.hint_counts.sum() > 0
}
