// The game that's being played, and what the player is in the middle of doing.
import ./advice { Advice, advise }
import ./attempts { Attempts }
import ./background
import ./game { Game }
import ./garments { Garment }
import ./hall { Hall, Move }
import ./palace { rooms }
import ./pointing { Pointing }
import ./room { Room }
import ./saved
import ./sound
import ./turn { Imitation, Turn, imitations_in, turn_of }
import ./wording { garment_name, refusal, report, whisper }

const trade_time = 450ms
const sweep_time = 1s

// The first room stands in until `begin` is given another.
pub var room: Room = rooms[0]

var attempts = Attempts(@room)
pub live game: Game = @attempts.game
pub live hint_count = @attempts.hint_count
pub live is_playing = @game.outcome() == :playing
var last_turn: Turn? = none
pub live can_undo = @attempts.can_undo()
pub live can_restart = @attempts.can_restart()

// A move counts at once, but the picture stays midway through it while the garments fly.
pub live sweeping: Turn? = if sweep.running { @last_turn } else { none }
pub live shown: Hall = if @sweeping is some(turn) { turn.midway } else { @game.hall }
pub live has_verdict = not @is_playing and @sweeping is none

// The place in the bag of the garment that you've picked to trade.
pub var pocket: Int? = none
pub live held: Garment? = if @pocket is some(pocket) { @game.hall.bag.get(pocket) } else { none }

// The seat that's under the pointer, has the focus or was last tapped.
var attention = Pointing.away
pub live pointed: Int? = @attention.seat()
pub live is_finger = @attention is :finger(_, _)

// The seat where one more tap will make a move.
pub live tapped: Int? = @attention.chosen()?.seat()

// The move that you'd make by choosing the seat that's pointed at.
pub live preview: Move? = if @sweeping is not none {
  none
} else if @attention is :cursor(seat) {
  move_at(seat)
} else {
  @attention.chosen()
}

// The hall that the guests will decide from, as far as can be told yet.
pub live outlook: Hall = if @preview is some(move) { @game.hall.after_move(move) } else { @shown }

pub live forecast: List<Imitation> = if @is_playing and @sweeping is none {
  imitations_in(@outlook)
} else {
  []
}

live hint: Advice? = @attempts.hint
pub live hinted: Move? = if @hint is some(:play(move, _)) { move } else { none }

// An answer to the last thing that you tried, if that wasn't a move.
var remark: Text? = none

pub live status: Text = if @remark is some(remark) {
  remark
} else if ask_footman.running {
  "The footman is thinking…"
} else if @hint is some(hint) {
  whisper(@game.hall, hint)
} else if @held is some(held) {
  "Now choose a neighbor to take the {garment_name(held)}."
} else if @last_turn is some(turn) {
  report(turn)
} else {
  "Pick something from your bag to trade, or an empty chair to move to."
}

// Nothing outlasts the hall that it was about. These are checked after each event of every page
// test.
tested claim if @last_turn is some(turn) { turn.midway.after_imitation() == @game.hall }
tested claim if @hinted is some(move) { @game.allows(move) }
tested claim if @pointed is some(seat) { 0 <= seat < @game.hall.seats.size }
tested claim if @attention is :finger(seat, some(move)) { move_at(seat) == some(move) }
tested claim @can_undo or @game.moves.is_empty()

tested claim if @game.moves.is_empty() {
  @game.hall == @room.hall and @game.deadline == @room.deadline()
}

pub fn begin(take room: Room) {
  @room = room
  @attempts = Attempts(@room)
  forget_turn()
}

// Picking a garment again puts it back.
pub fn pick(chosen: Int) {
  if not @is_playing { return }
  @pocket = if @pocket == some(chosen) { none } else { chosen }
  change_mind()
}

pub fn put_back() {
  @pocket = none
  change_mind()
}

// The move that choosing this seat would make.
pub fn move_at(seat: Int) -> Move? {
  move: Move = if @game.hall.is_free(seat) { :sit(seat) } else { :trade(seat, try @held) }
  if @game.allows(move) { move } else { none }
}

pub fn point_at(seat: Int) { @attention = :cursor(seat) }

// A seat that was tapped gets the focus again when you come back from another app, and that isn't
// the keyboard taking over.
pub fn focus_on(seat: Int) {
  if @pointed != some(seat) { point_at(seat) }
}

pub fn point_away_from(seat: Int) {
  if @attention == :cursor(seat) { @attention = :away }
}

pub fn look_away() { @attention = :away }

pub fn lift_finger() {
  if @is_finger { @attention = :away }
}

// A mouse or the keyboard has shown the move already, and so makes it at once.
pub fn choose_seat(seat: Int) {
  point_at(seat)
  if move_at(seat) is some(move) { play(move) } else { refuse(seat) }
}

pub fn tap_seat(seat: Int) {
  offered = move_at(seat)
  @remark = none
  if @attention.tap(seat, offered) is some(move) { play(move) }
  if offered is none { refuse(seat) }
}

fn refuse(seat: Int) {
  if @is_playing { @remark = refusal(@game.hall, seat, @held) }
}

fn play(move: Move) {
  turn = turn_of(@game.hall, move)
  if not @attempts.play(move) { return }
  forget_turn()
  sweep(if turn.imitations.is_empty() { trade_time } else { sweep_time })
  sound.accompany(turn, @game.outcome())
  @last_turn = turn
  if @game.outcome() == :won { record_win() }
}

action sweep(time: Duration) {
  restart if running

  await sleep(time)
}

fn record_win() {
  (won, moves, hints) = (@room.card(), @game.moves.size, @hint_count)
  saved.progress.change(it => it.record_win(won, moves, hints))
}

pub fn ask_for_hint() {
  if not @is_playing { return }
  change_mind()
  ask_footman()
}

action ask_footman() {
  skip if running

  // A hint never changes a best, a crown or a mark.
  claim never uses Storage

  (start, now) = (copy @room.hall, copy @game)
  advice = await background.compute(() => advise(start, now))
  @attempts.hear(advice)
}

pub fn undo() {
  if @attempts.undo() { forget_turn() }
}

pub fn restart() {
  if @attempts.restart(@room) { forget_turn() }
}

// Drops everything that was about the hall as it used to be.
fn forget_turn() {
  ask_footman.stop()
  sound.hush()
  (@last_turn, @pocket) = (none, none)
  change_mind()
}

// Drops what came of the last seat that you tried.
fn change_mind() {
  @remark = none
  @attention.drop_choice()
}
