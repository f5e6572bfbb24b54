// The list of rooms, with the crowns that you've won in each.
import icons { Icon }
import widgets/dialog
import ./garments { Attire, Style }
import ./geometry { extent, feet_at }
import ./hall { Hall }
import ./monarch { Crowns }
import ./palace { rooms }
import ./room { most_crowns }
import ./session

pub view Directory(on.close) {
  progress = session.saved.value

  <dialog.Dialog class="directory" aria-label="The palace" on.close={on.close()}>
    <header>
      <h2>"The palace"</h2>
      <p class="total">"{progress.total_crowns()} of {rooms.size * most_crowns} crowns"</p>
      <button class="ghost icon" aria-label="Close" on.click={on.close()}>
        <Icon name={icons.x}/>
      </button>
    </header>
    <div class="rooms">
      for index, room in rooms key index {
        <button
          class="plain room"
          aria-current={session.destination == :room(index)}
          autofocus={session.destination == :room(index)}
          on.click={
            session.enter(:room(index))
            on.close()
          }
        >
          <Sketch hall={room.hall}/>
          <strong>"{index + 1}. {room.name}"</strong>
          <Crowns count={progress.crowns(room.card())}/>
          <small>
            "Par {room.par}"
            if progress.best(room.card()) is some(best) { ", your best {best}" }
          </small>
        </button>
      }
    </div>
  </dialog.Dialog>
}

// A seating plan in miniature, with a dot in the color of each guest's finery.
view Sketch(hall: Hall) {
  corner = extent(hall)

  <svg class="sketch" viewBox="0 30 {corner.x} {corner.y}" aria-hidden="true">
    for i, seat in hall.seats key i {
      feet = feet_at(seat.place)
      <circle
        cx={feet.x}
        cy={feet.y - 30.0}
        r="62"
        data-style={seat.guest.map(guest => finery(guest.attire).name)}
      />
    }
  </svg>
}

fn finery(attire: Attire) -> Style {
  if attire.outfit == :bedtime { attire.hat } else { attire.outfit }
}
