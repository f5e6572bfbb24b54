// The wall of the hall. The monarch passes one window with each move, on the way to the door.
import ./monarch { Monarch }
import ./session
import ./travel
import ./venue { Venue }

pub view Procession() {
  (made, left) = (session.game.moves.size, session.game.moves_left())
  (deadline, hints) = (session.game.deadline, session.hint_count)

  // There's no need to dawdle once you're ready.
  reached = if session.has_verdict { deadline } else { made }

  <div class="wall" style.--hue={wallpaper_hue(travel.place)}>
    <div class="arcade" style.--bays={deadline + 1} style.--reached={reached} aria-hidden="true">
      for bay in 0..deadline {
        <div class="window" class.passed={bay < made} class.par={bay == session.room.par}></div>
      }
      <div class="door" class.open={session.has_verdict}></div>
      <div class="walker"><Monarch/></div>
    </div>
    <p class="countdown" class.urgent={session.is_playing and left == 1}>
      <strong>
        if session.is_playing {
          "The monarch arrives in {left.with_noun("move", "moves")}"
        } else {
          "The monarch has arrived"
        }
      </strong>
      <span>
        "{made} made, par {session.room.par}"
        if hints > 0 { ", {hints.with_noun("hint", "hints")}" }
      </span>
    </p>
  </div>
}

// The hues run from green through blue to red, since the yellows look muddy when they're this dark.
fn wallpaper_hue(venue: Venue) -> Int {
  number: Int = match venue {
    :room(index) => index
    :party(party) => party.number + Int(party.kind)
  }

  150 + (115 + number * 83) % 230
}
