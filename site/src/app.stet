import ./floor { Floor }
import ./session
import ./tray { Tray }

view Page() {
  <div class="palace light">
    <header><h1>"Pajamas " <i>"at the"</i> " Coronation"</h1></header>
    <main>
      <Introduction/>
      <div class="stage">
        <Floor/>
        <Tray/>
      </div>
    </main>
  </div>
}

view Introduction() {
  <div class="introduction">
    <h2>{session.room.name}</h2>
    <p class="story">{session.room.story}</p>
    <p class="tip">{session.room.tip}</p>
  </div>
}
