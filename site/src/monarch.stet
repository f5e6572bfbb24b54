// The monarch, and the crowns that score a room.
import ./figure { Figure, Mood }
import ./garments { Attire, pajamas }
import ./room { most_crowns }

const regalia = Attire { hat: :noble, outfit: :noble, shoes: :noble }

// Not even the monarch can hold out against a whole court.
pub view Monarch(is_converted: Bool = false, mood: Mood = :haughty) {
  <svg class="monarch" viewBox="-48 -146 96 150" aria-hidden="true">
    <path class="cape" d="M-16-58Q-38-40-45-2H45Q38-40 16-58Z"/>
    <path class="scepter" d="M-28-16L-38-78"/>
    <circle class="gold" cx="-39" cy="-83" r="6"/>
    <Figure
      attire={if is_converted { pajamas } else { regalia }}
      hair={:curls}
      skin="#dba67c"
      hair_color="#ece8f2"
      mood={mood}
    />
    <g
      transform={
        if is_converted { "translate(-4 -130) rotate(-14)" } else { "translate(0 -112) scale(1.9)" }
      }
    >
      <CrownShape/>
    </g>
  </svg>
}

view CrownShape() {
  <path class="gold" d="M-12 9L-15-7L-7 0L0-11L7 0L15-7L12 9Z"/>
}

pub view Crowns(count: Int, is_unaided: Bool = false) {
  <span class="honors">
    <span class="crowns" role="img" aria-label="{count} of {most_crowns} crowns">
      for place in 0..most_crowns {
        <svg viewBox="-17 -13 34 24" class.missed={place >= count}><CrownShape/></svg>
      }
    </span>
    if is_unaided { <span class="unaided">"Unaided"</span> }
  </span>
}
