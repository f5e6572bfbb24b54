// What the list says of a room or a party under its name.
import ./monarch { Crowns }
import ./room { Scorecard }
import ./saved

pub view Score(card: Scorecard) {
  progress = saved.progress.value

  <Crowns count={progress.crowns(card)} is_unaided={progress.is_unaided(card)}/>
  <small>
    "Par {card.par}"
    if progress.best(card) is some(best) { ", your best {best}" }
  </small>
}
