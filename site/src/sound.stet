// A music box, which plays a note for each garment that changes hands.
import storage
import ./game { Outcome }
import ./speaker { Speaker }
import ./turn { Turn }

pub live is_on = storage.slot("sound", true)

// Pitches are in semitones above middle C. The scale is pentatonic, so that no round can clash.
const scale = [12, 14, 16, 19, 21, 24, 26, 28]
const lullaby = [(16, 0s), (16, 0.2s), (19, 0.4s), (16, 1s), (16, 1.2s), (19, 1.4s), (24, 2s)]
const dismay = [(2, 0s), (1, 0.3s), (0, 0.6s), (-1, 0.9s)]

// `time` is counted from the move.
data Note { pitch: Int, time: Duration }

pub fn toggle() { @is_on.set(not @is_on.value) }

// Each note waits here until it's due, so that the rest of a tune can be stopped or muted.
pub action accompany(turn: Turn, outcome: Outcome) {
  restart if running

  var elapsed = 0s
  for note in tune(turn, outcome) {
    if note.time > elapsed { await sleep(note.time - elapsed) }
    elapsed = note.time
    if @is_on.value { Speaker.ring(note.pitch) }
  }
}

pub fn hush() { accompany.stop() }

// Your garments ring upward, and the court's thud.
fn tune(turn: Turn, outcome: Outcome) -> List<Note> {
  var notes: List<Note> = [Note { pitch: if turn.move is :sit(_) { 0 } else { 7 }, time: 0s }]
  for i, imitation in turn.imitations {
    pitch = if imitation.garment.style == :bedtime { scale[i % scale.size] } else { -5 }
    notes.push(Note { pitch, time: 550ms + 60ms * i })
  }

  if outcome == :won {
    for (pitch, delay) in lullaby { notes.push(Note { pitch, time: 1.3s + delay }) }
  } else if outcome == :lost {
    for (pitch, delay) in dismay { notes.push(Note { pitch, time: 1.1s + delay }) }
  }

  notes.sorted_by(note => note.time)
}
