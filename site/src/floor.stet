// The floor of the hall, with everyone on it and an arrow for each look.
import ./bubble { Bubble }
import ./figure { Figure }
import ./flights { Flights }
import ./garments { pajamas }
import ./geometry { extent, feet_at, is_at_right_edge, sightline }
import ./hall { Hall }
import ./seat { SeatButton }
import ./session
import ./turn { copied_by }

pub view Floor() {
  // Not every browser's click says that it came from a finger, but the press before it does.
  var is_touched = false

  hall = session.shown
  corner = extent(hall)

  <div class="floor" class.celebrating={session.has_verdict and hall.is_ordinary()}>
    <svg
      viewBox="0 0 {corner.x} {corner.y}"
      role="group"
      aria-label="The hall"
      on.pointerdown={@is_touched = event.touch}
    >
      for seat in 0..hall.seats.size {
        <SeatButton hall={hall} seat={seat} is_touched={@is_touched}/>
      }
      <g class="overlay" aria-hidden="true">
        <You hall={hall}/>
        if session.outlook.your_seat != hall.your_seat {
          <g class="ghost"><You hall={session.outlook}/></g>
        }
        if session.tapped is some(seat) { <TapAgain hall={hall} seat={seat}/> }
        <Sightlines hall={session.outlook}/>
        <Thoughts hall={hall}/>
        if session.sweeping is some(turn) { <Flights key={session.game.moves.size} turn={turn}/> }
      </g>
    </svg>
  </div>
}

view Sightlines(hall: Hall) {
  for watcher in 0..hall.seats.size {
    guest = hall.guest(watcher) else continue
    for watched in guest.watches {
      arrow = sightline(hall, watcher, watched)
      <g
        class="sightline"
        class.idle={hall.is_free(watched)}
        class.watching={session.pointed == some(watcher)}
        class.audience={session.pointed == some(watched)}
        transform="translate({arrow.tip.x} {arrow.tip.y}) rotate({arrow.degrees})"
      >
        <path class="shaft" d="M-8 0H{-arrow.length}"/>
        <path class="head" d="M1 0L-11 6L-8 0L-11-6Z"/>
      </g>
    }
  }
}

view Thoughts(hall: Hall) {
  for seat in 0..hall.seats.size {
    garments = copied_by(session.forecast, seat)
    if garments.is_empty() { continue }
    feet = feet_at(hall.seats[seat].place)
    <g data-thinker="{hall.seats[seat].mark}" transform="translate({feet.x} {feet.y})">
      <Bubble garments={garments} is_at_edge={is_at_right_edge(hall, seat)}/>
    </g>
  }
}

// It lies within its seat's target, since people will tap the words themselves.
view TapAgain(hall: Hall, seat: Int) {
  feet = feet_at(hall.seats[seat].place)

  <g
    class="tap-again"
    data-tapped="{hall.seats[seat].mark}"
    transform="translate({feet.x} {feet.y})"
  >
    <rect x="-58" y="-1" width="116" height="27" rx="11"/>
    <text y="19" textLength="102" lengthAdjust="spacingAndGlyphs">"Tap again"</text>
  </g>
}

view You(hall: Hall) {
  feet = feet_at(hall.seats[hall.your_seat].place)

  <g class="you" style.translate="{feet.x}px {feet.y}px">
    <Figure
      attire={pajamas}
      hair={:short}
      skin="#f1c39e"
      hair_color="#7a4a2b"
      mood={if hall.is_ordinary() { :content } else { :mortified }}
    />
    <rect class="tag" x="-23" y="7" width="46" height="21" rx="10.5"/>
    <text class="name" y="22.5">"You"</text>
  </g>
}
