// The bar under the hall, with your bag and the controls.
import icons { Icon }
import ./session
import ./verdict { Verdict }
import ./wardrobe { GarmentIcon }
import ./wording { capitalized, garment_name }

pub view Tray() {
  if session.is_playing {
    <div class="tray">
      <Bag/>
      <p class="remarks" role="status">{session.status}</p>
      <div class="controls"><RestartButton/></div>
    </div>
  } else {
    <Verdict><RestartButton/></Verdict>
  }
}

view RestartButton() {
  <button disabled={session.game.moves.is_empty()} on.click={session.restart()}>
    <Icon name={icons.rotate_ccw}/>
    "Restart"
  </button>
}

view Bag() {
  <div class="bag" role="group" aria-label="Your bag">
    <span class="handle" aria-hidden="true">"Your bag"</span>
    for pocket, garment in session.game.hall.bag key pocket {
      <button
        class="plain pocket"
        aria-pressed={session.pocket == some(pocket)}
        on.click={session.pick(pocket)}
      >
        <GarmentIcon garment={garment}/>
        {capitalized(garment_name(garment))}
      </button>
    }
  </div>
}
