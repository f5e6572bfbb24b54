// One seat on the floor, which is a button, and the guest or the chair that's there.
import ./cast { courtier }
import ./figure { Figure }
import ./garments { Attire, pajamas }
import ./geometry { feet_at }
import ./hall { Hall }
import ./session
import ./wording { seat_label }

pub view SeatButton(hall: Hall, seat: Int, is_touched: Bool) {
  mark = hall.seats[seat].mark
  feet = feet_at(hall.seats[seat].place)

  <g
    class="seat"
    class.guest={hall.guest(seat) is not none}
    class.open={session.move_at(seat) is not none}
    class.pointed={session.pointed == some(seat)}
    class.hinted={session.hinted?.seat() == some(seat)}
    data-mark="{mark}"
    transform="translate({feet.x} {feet.y})"
    style.--glance-delay="{seat * -1300}ms"
    role="button"
    tabindex="0"
    aria-label="{seat_label(hall, seat)}{if session.tapped == some(seat) { ". Tap again" } else { "" }}"
    on.click={
      event.stop_propagation()
      if event.touch or is_touched { session.tap_seat(seat) } else { session.choose_seat(seat) }
    }
    on.keydown.enter={session.choose_seat(seat)}
    on.keydown.space.prevent={session.choose_seat(seat)}
    // A scroll can slide a seat under a mouse, so the mouse has to move to take over from a finger.
    on.pointerenter={if not event.touch and not session.is_finger { session.point_at(seat) }}
    on.pointermove={if not event.touch and session.is_finger { session.point_at(seat) }}
    on.pointerleave={if not event.touch { session.point_away_from(seat) }}
    on.focus={session.focus_on(seat)}
    on.blur={session.point_away_from(seat)}
  >
    <rect class="target" x="-58" y="-134" width="116" height="164" rx="22"/>
    <ellipse class="rug" cy="-2" rx="44" ry="13"/>
    <g class="occupant">
      // A guest tries on what you're about to offer.
      if session.outlook.guest(seat) is some(guest) {
        <GuestFigure mark={mark} attire={guest.attire}/>
      } else {
        <Chair/>
        if hall.is_free(seat) { <text class="name" y="22">"Chair {mark}"</text> }
      }
    </g>
  </g>
}

view GuestFigure(mark: Char, attire: Attire) {
  who = courtier(mark)

  <Figure
    attire={attire}
    hair={who.hair}
    skin={who.skin}
    hair_color={who.hair_color}
    mood={if attire == pajamas { :content } else { :haughty }}
  />
  <text class="name" y="22">{who.title}</text>
}

view Chair() {
  <g class="chair">
    <path class="wood" d="M-24-30L-26 0H-20L-16-30ZM24-30L26 0H20L16-30Z"/>
    <path class="wood" d="M-24-34V-72Q-24-92 0-94Q24-92 24-72V-34Z"/>
    <path class="velvet" d="M-17-38V-71Q-17-85 0-87Q17-85 17-71V-38Z"/>
    <rect class="velvet" x="-29" y="-40" width="58" height="15" rx="7"/>
  </g>
}
