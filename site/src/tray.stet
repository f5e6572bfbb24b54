// The bar under the hall, with your bag and the controls, and at the end with the verdict.
import icons { Icon }
import ./directory { Wing }
import ./session
import ./travel
import ./verdict { Verdict }
import ./wardrobe { GarmentIcon }
import ./wording { capitalized, garment_name }

pub view Tray(on.finish: Wing) {
  <div class="bar">
    if session.has_verdict {
      <Verdict>
        <SecondThoughts/>
        if session.game.outcome() == :won { <Onward on.finish={on.finish(value)}/> }
      </Verdict>
    } else {
      <div class="tray">
        <Bag/>
        <p class="remarks" role="status">{session.status}</p>
        <div class="controls">
          <SecondThoughts/>
          <button on.click={session.ask_for_hint()}>
            <Icon name={icons.concierge_bell}/>"Hint"
          </button>
        </div>
      </div>
    }
  </div>
}

view Onward(on.finish: Wing) {
  if travel.place is :room(index) and not travel.place.is_throne_room() {
    <button class="primary" autofocus on.click={travel.go_to(:room(index + 1))}>
      "Next room"
      <Icon name={icons.arrow_right}/>
    </button>
  } else if travel.place is :party(party) {
    <button class="primary" autofocus on.click={travel.surprise(party.kind)}>
      "Another party"
      <Icon name={icons.arrow_right}/>
    </button>
  } else {
    <button on.click={on.finish(:parties)}><Icon name={icons.party_popper}/>"Parties"</button>
    <button class="primary" autofocus on.click={on.finish(:rooms)}>"Count your crowns"</button>
  }
}

view SecondThoughts() {
  <button disabled={not session.can_undo} on.click={session.undo()}>
    <Icon name={icons.undo_2}/>
    "Undo"
  </button>
  <button disabled={not session.can_restart} on.click={session.restart()}>
    <Icon name={icons.rotate_ccw}/>
    "Restart"
  </button>
}

view Bag() {
  <div class="bag" role="group" aria-label="Your bag">
    <span class="handle" aria-hidden="true">"Your bag"</span>
    for pocket, garment in session.game.hall.bag key pocket {
      <button
        class="plain pocket"
        class.hinted={session.hinted is some(:trade(_, wanted)) and wanted == garment}
        aria-pressed={session.pocket == some(pocket)}
        on.click={session.pick(pocket)}
      >
        <GarmentIcon garment={garment}/>
        {capitalized(garment_name(garment))}
      </button>
    }
  </div>
}
