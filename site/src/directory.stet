// The list of rooms and parties, with the crowns that you've won in each.
import icons { Icon }
import locale
import widgets/dialog
import widgets/tabs
import ./garments { Attire, Style }
import ./geometry { extent, feet_at }
import ./hall { Hall }
import ./palace { rooms }
import ./parties { Parties }
import ./room { most_crowns }
import ./saved
import ./score { Score }
import ./travel

pub table Wing | title: Str {
  rooms        | "Rooms"
  parties      | "Parties"
}

pub view Directory(first_wing: Wing, on.close) {
  var wing = first_wing
  var today = locale.local_date(Clock.now()) else panic("a browser knows its own time zone")

  <dialog.Dialog class="directory" aria-label="The palace" on.close={on.close()}>
    <header>
      <h2>"The palace"</h2>
      <p class="total">
        "{saved.progress.value.total_crowns()} of {rooms.size * most_crowns} crowns"
      </p>
      <button class="ghost icon" aria-label="Close" on.click={on.close()}>
        <Icon name={icons.x}/>
      </button>
    </header>
    <tabs.Tabs
      id="wings"
      aria-label="Places to play"
      items={Wing.all}
      selected={@wing}
      on.select={@wing = value}
    >
      view label(item) { {item.title} }
    </tabs.Tabs>
    <tabs.Panel id="wings" class="wing" key={@wing}>
      match @wing {
        :rooms => <Rooms on.choose={on.close()}/>
        :parties => <Parties today={@today} on.choose={on.close()}/>
      }
    </tabs.Panel>
  </dialog.Dialog>
}

view Rooms(on.choose) {
  <div class="rooms">
    for index, room in rooms key index {
      <button
        class="plain room"
        aria-current={travel.place == :room(index)}
        autofocus={travel.place == :room(index)}
        on.click={
          travel.go_to(:room(index))
          on.choose()
        }
      >
        <Sketch hall={room.hall}/>
        <strong>"{index + 1}. {room.name}"</strong>
        <Score card={room.card()}/>
      </button>
    }
  </div>
}

// A seating plan in miniature, with a dot in the color of each guest's finery.
view Sketch(hall: Hall) {
  corner = extent(hall)

  <svg class="sketch" viewBox="0 30 {corner.x} {corner.y}" aria-hidden="true">
    for i, seat in hall.seats key i {
      feet = feet_at(seat.place)
      <circle
        cx={feet.x}
        cy={feet.y - 30.0}
        r="62"
        data-style={seat.guest.map(guest => finery(guest.attire).name)}
      />
    }
  </svg>
}

fn finery(attire: Attire) -> Style {
  if attire.outfit == :bedtime { attire.hat } else { attire.outfit }
}
