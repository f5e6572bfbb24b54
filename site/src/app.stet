import icons { Icon }
import ./directory { Directory }
import ./floor { Floor }
import ./inspector { Inspector }
import ./palace { rooms }
import ./procession { Procession }
import ./session
import ./tallies { Tallies }
import ./tray { Tray }

view Page() {
  var shows_rooms = false

  <div class="palace light">
    <header>
      <h1>"Pajamas " <i>"at the"</i> " Coronation"</h1>
      <button class="ghost" on.click={@shows_rooms = true}>
        <Icon name={icons.castle}/>
        "Room {session.room_index + 1} of {rooms.size}"
      </button>
    </header>
    <main>
      <Introduction/>
      <div class="stage">
        <Procession/>
        <Floor key={session.room_index}/>
        <Tray on.finish={@shows_rooms = true}/>
      </div>
      <aside>
        <Tallies hall={session.game.hall}/>
        <Inspector/>
      </aside>
    </main>
    if @shows_rooms { <Directory on.close={@shows_rooms = false}/> }
  </div>
}

view Introduction() {
  <div class="introduction">
    <h2>{session.room.name}</h2>
    <p class="story">{session.room.story}</p>
    <p class="tip">{session.room.tip}</p>
  </div>
}
