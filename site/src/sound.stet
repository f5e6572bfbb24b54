// A music box, which plays a note for each garment that changes hands.
import storage
import ./game { Outcome }
import ./speaker { Speaker }
import ./turn { Turn }

pub live is_on = storage.slot("sound", true)

// Pitches are in semitones above middle C. The scale is pentatonic, so that no round can clash.
const scale = [12, 14, 16, 19, 21, 24, 26, 28]
const lullaby = [(16, 0.0), (16, 0.2), (19, 0.4), (16, 1.0), (16, 1.2), (19, 1.4), (24, 2.0)]
const dismay = [(2, 0.0), (1, 0.3), (0, 0.6), (-1, 0.9)]

pub fn toggle() { @is_on.set(not @is_on.value) }

// Your garments ring upward, and the court's thud.
pub fn accompany(turn: Turn, outcome: Outcome) {
  ring(if turn.move is :sit(_) { 0 } else { 7 }, 0.0)
  for i, imitation in turn.imitations {
    pitch = if imitation.garment.style == :bedtime { scale[i % scale.size] } else { -5 }
    ring(pitch, 0.55 + F64(i) * 0.06)
  }

  if outcome == :won {
    for (pitch, delay) in lullaby { ring(pitch, 1.3 + delay) }
  } else if outcome == :lost {
    for (pitch, delay) in dismay { ring(pitch, 1.1 + delay) }
  }
}

fn ring(pitch: Int, delay: F64) {
  if @is_on.value { Speaker.ring(pitch, delay) }
}
