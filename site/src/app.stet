import icons { Icon }
import worker
import widgets/shortcuts
import widgets/toasts
import ./background
import ./commands
import ./directory { Directory, Wing }
import ./floor { Floor }
import ./help { Help }
import ./inspector { Inspector }
import ./best_and_link { BestAndLink }
import ./palace { rooms }
import ./party { Party }
import ./procession { Procession }
import ./session
import ./sound
import ./speaker { Speaker, WebAudio }
import ./tallies { Tallies }
import ./travel
import ./tray { Tray }

with Speaker = WebAudio {}

// Any other wait for a worker would last as long as a stalled connection does.
claim never uses worker.Workers except [background.compute]

type Overlay = directory(Wing) | help

var overlay: Overlay? = none

view Page() {
  var listener = shortcuts.Listener()

  // A finger never leaves a seat as a mouse does, so a tap anywhere else stands in for that. A
  // finger that scrolls the page sends no click.
  <div
    class="palace light"
    role="presentation"
    on.click={session.lift_finger()}
    on.keydown={
      if @overlay is none
          and travel.awaited is none
          and @listener.press(event, commands.all) is some(chosen) {
        commands.run(chosen)
      }
    }
  >
    <Masthead/>
    if travel.awaited is some(party) { <Arrivals party={party}/> } else { <Scene/> }
    if @overlay is some(:directory(wing)) {
      <Directory first_wing={wing} on.close={@overlay = none}/>
    }
    if @overlay is some(:help) { <Help on.close={@overlay = none}/> }
    <toasts.ToastList/>
  </div>
}

view Scene() {
  <main class.explaining={session.pointed is not none}>
    <Introduction/>
    <div class="stage">
      <Procession/>
      <Floor key={session.room.name}/>
      <Tray on.finish={@overlay = :directory(value)}/>
    </div>
    <aside>
      <Tallies hall={session.shown}/>
      <Inspector/>
    </aside>
  </main>
}

view Arrivals(party: Party) {
  <main class="arrivals">
    <h2>{party.name()}</h2>
    <p class="story" role="status">"The guests are arriving…"</p>
  </main>
}

view Masthead() {
  <header>
    <h1>"Pajamas " <i>"at the"</i> " Coronation"</h1>
    <button
      class="ghost"
      on.click={@overlay = :directory(if travel.place is :room(_) { :rooms } else { :parties })}
    >
      <Icon name={icons.castle}/>
      match travel.place {
        :room(index) => "Room {index + 1} of {rooms.size}"
        :party(_) => "Rooms & parties"
      }
    </button>
    <button class="ghost" aria-label="How to play" on.click={@overlay = :help}>
      <Icon name={icons.circle_question_mark}/>
      <span class="wide-only">"How to play"</span>
    </button>
    <button
      class="ghost icon"
      aria-label="Sound"
      aria-pressed={sound.is_on.value}
      on.click={sound.toggle()}
    >
      <Icon name={if sound.is_on.value { icons.volume_2 } else { icons.volume_x }}/>
    </button>
  </header>
}

view Introduction() {
  <div class="introduction">
    <h2>{session.room.name}</h2>
    <p class="story">{session.room.story}</p>
    if session.room.tip is some(tip) { <p class="tip">{tip}</p> }
    if travel.place is :party(_) {
      <div class="tip"><BestAndLink key={session.room.name}/></div>
    }
  </div>
}
