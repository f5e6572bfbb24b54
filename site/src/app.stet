import ./floor { Floor }
import ./inspector { Inspector }
import ./procession { Procession }
import ./session
import ./tallies { Tallies }
import ./tray { Tray }

view Page() {
  <div class="palace light">
    <header><h1>"Pajamas " <i>"at the"</i> " Coronation"</h1></header>
    <main>
      <Introduction/>
      <div class="stage">
        <Procession/>
        <Floor/>
        <Tray/>
      </div>
      <aside>
        <Tallies hall={session.game.hall}/>
        <Inspector/>
      </aside>
    </main>
  </div>
}

view Introduction() {
  <div class="introduction">
    <h2>{session.room.name}</h2>
    <p class="story">{session.room.story}</p>
    <p class="tip">{session.room.tip}</p>
  </div>
}
