// Explains the seat that you're pointing at: who is seen from it, and what will come of that.
import ./garments { Slot, pajamas }
import ./hall { Guest, Hall }
import ./session
import ./wardrobe { GarmentIcon }
import ./wording { audience, capitalized, decision, occupant, watch_list }

pub view Inspector() {
  hall = session.outlook

  <div class="inspector">
    if session.pointed is some(seat) {
      <h3>
        {capitalized(occupant(session.game.hall, seat))}
        if session.preview is not none { <small>" after this move"</small> }
      </h3>
      if hall.guest(seat) is some(guest) {
        <p class="watching">"Watches {watch_list(hall, guest)}."</p>
        <Decisions hall={hall} guest={guest}/>
      }
      <p class="audience">{audience(hall, seat)}</p>
    } else {
      <Legend/>
    }
  </div>
}

view Decisions(hall: Hall, guest: Guest) {
  seen = hall.seen_by(guest)

  <ul class="decisions">
    for slot in Slot.all {
      <li>
        <span class="seen">
          for i, attire in seen key i { <GarmentIcon garment={attire.garment(slot)}/> }
        </span>
        {decision(guest.attire, seen, slot, session.has_verdict)}
      </li>
    }
  </ul>
}

view Legend() {
  <h3>"Reading the room"</h3>
  <ul class="legend">
    <li>
      <svg viewBox="0 0 40 20" aria-hidden="true"><path d="M3 10H36M29 4L36 10L29 16"/></svg>
      "Guests copy any garment that's worn by more than half of the people their arrows point to."
    </li>
    <li>
      <svg viewBox="0 0 40 20" aria-hidden="true">
        <path d="M3 10H36" stroke-dasharray="1 6"/>
        <path d="M29 4L36 10L29 16"/>
      </svg>
      "A dotted arrow points to an empty chair, which doesn't count until you sit in it."
    </li>
    <li>
      <span class="thought"><GarmentIcon garment={pajamas.garment(:hat)}/></span>
      "A bubble shows what someone is about to copy."
    </li>
  </ul>
  <p class="aside">
    "Point at a guest, or tap one, to see what they see. By touch, one tap previews a move and a second makes it."
  </p>
}
