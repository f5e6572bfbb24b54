// The floor of the hall, with everyone on it and an arrow for each look.
import ./cast { courtier }
import ./figure { Figure }
import ./garments { Attire, pajamas }
import ./geometry { extent, feet_at, sightline }
import ./hall { Hall }
import ./session
import ./wording { seat_label }

pub view Floor() {
  hall = session.game.hall
  corner = extent(hall)

  <div class="floor">
    <svg viewBox="0 0 {corner.x} {corner.y}" role="group" aria-label="The hall">
      <marker
        id="arrowhead"
        viewBox="0 0 10 10"
        refX="6"
        refY="5"
        markerWidth="4.4"
        markerHeight="4.4"
        orient="auto"
      >
        <path d="M0 0L10 5L0 10L2.5 5Z" fill="context-stroke"/>
      </marker>
      for watcher in 0..hall.seats.size {
        guest = hall.guest(watcher) else continue
        for watched in guest.watches {
          <Sightline hall={hall} watcher={watcher} watched={watched}/>
        }
      }
      for seat in 0..hall.seats.size { <SeatView hall={hall} seat={seat}/> }
      <You hall={hall}/>
    </svg>
  </div>
}

view Sightline(hall: Hall, watcher: Int, watched: Int) {
  arrow = sightline(hall, watcher, watched)

  <line
    class="sightline"
    class.idle={hall.is_free(watched)}
    x1={arrow.from.x}
    y1={arrow.from.y}
    x2={arrow.to.x}
    y2={arrow.to.y}
    marker-end="url(#arrowhead)"
  />
}

view SeatView(hall: Hall, seat: Int) {
  mark = hall.seats[seat].mark
  feet = feet_at(hall.seats[seat].place)

  <g
    class="seat"
    data-mark="{mark}"
    transform="translate({feet.x} {feet.y})"
    style.--glance-delay="{seat * -1300}ms"
    class.guest={hall.guest(seat) is not none}
    class.open={session.move_at(seat) is not none}
    role="button"
    tabindex="0"
    aria-label={seat_label(hall, seat)}
    on.click={session.choose_seat(seat)}
    on.keydown.enter={session.choose_seat(seat)}
    on.keydown.space.prevent={session.choose_seat(seat)}
  >
    <rect class="target" x="-58" y="-134" width="116" height="164" rx="22"/>
    <ellipse class="rug" cy="-2" rx="44" ry="13"/>
    if hall.guest(seat) is some(guest) {
      <GuestView mark={mark} attire={guest.attire}/>
    } else {
      <Chair/>
      if hall.is_free(seat) { <text class="name" y="22">"Chair {mark}"</text> }
    }
  </g>
}

view GuestView(mark: Char, attire: Attire) {
  who = courtier(mark)

  <Figure
    attire={attire}
    hair={who.hair}
    skin={who.skin}
    hair_color={who.hair_color}
    mood={if attire == pajamas { :content } else { :haughty }}
  />
  <text class="name" y="22">{who.title}</text>
}

view Chair() {
  <g class="chair">
    <path class="wood" d="M-24-30L-26 0H-20L-16-30ZM24-30L26 0H20L16-30Z"/>
    <path class="wood" d="M-24-34V-72Q-24-92 0-94Q24-92 24-72V-34Z"/>
    <path class="velvet" d="M-17-38V-71Q-17-85 0-87Q17-85 17-71V-38Z"/>
    <rect class="velvet" x="-29" y="-40" width="58" height="15" rx="7"/>
  </g>
}

view You(hall: Hall) {
  feet = feet_at(hall.seats[hall.your_seat].place)

  <g class="you" style.translate="{feet.x}px {feet.y}px" aria-hidden="true">
    <Figure
      attire={pajamas}
      hair={:short}
      skin="#f1c39e"
      hair_color="#7a4a2b"
      mood={if hall.is_ordinary() { :content } else { :mortified }}
    />
    <rect class="tag" x="-23" y="7" width="46" height="21" rx="10.5"/>
    <text class="name" y="22.5">"You"</text>
  </g>
}
