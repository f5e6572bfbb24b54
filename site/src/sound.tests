import test_tabs { BrowserTab, open_tab, wait }
import ./game { Outcome }
import ./playing { Silence, dress_the_duke, enter, fidget, give, seat_at }

test "a trade and each copy ring a note, unless the sound is off"
    with test_tabs, Speaker = Silence {} {
  tab = open_tab("/")
  give(tab, "Nightcap", "D")
  expect Speaker.ring.calls.size == 3

  tab.click("Sound")
  tab.reload()
  give(tab, "Nightcap", "D")
  expect Speaker.ring.calls.size == 3 and tab.attribute("Sound", "aria-pressed") == "false"
}

test "a win that's undone in midair plays no lullaby" with test_tabs, Speaker = Silence {} {
  tab = open_tab("/")
  for garment in ["Nightcap", "Pajamas", "Slippers"] { give(tab, garment, "D") }
  earlier = Speaker.ring.calls.size
  tab.click(seat_at("2"))
  tab.click("Undo")
  wait(5s)
  expect Speaker.ring.calls.size - earlier == 1
}

// Plays the first room up to a move with this outcome, and returns the seat that makes it.
fn lead_up_to(tab: BrowserTab, outcome: Outcome) -> Text {
  match outcome {
    :playing => tab.click("Nightcap")
    :won => for garment in ["Nightcap", "Pajamas", "Slippers"] { give(tab, garment, "D") }
    :lost => fidget(tab, 6)
  }

  wait(5s)
  seat_at(if outcome == :playing { "D" } else { "2" })
}

// How many notes each kind of move has played after so long. Each has ended by five seconds.
const tunes = [
  (Outcome.playing, 100ms, 1), (Outcome.playing, 5s, 3),
  (Outcome.won, 800ms, 3), (Outcome.won, 2s, 6), (Outcome.won, 5s, 10),
  (Outcome.lost, 1200ms, 2), (Outcome.lost, 5s, 5),
]

type Interruption = mute | undo | restart | leave

test "no note starts once the sound is off or its move has gone"
    with test_tabs, Speaker = Silence {} {
  set_time_limit(120s)
  (outcome, time, notes) = each(tunes)
  tab = open_tab("/")
  seat = lead_up_to(tab, outcome)
  earlier = Speaker.ring.calls.size
  tab.click(seat)
  wait(time)
  match each(Interruption.all) {
    :mute => tab.click("Sound")
    :undo => tab.click("Undo")
    :restart => tab.click("Restart")
    :leave => enter(tab, 2)
  }

  wait(5s)
  expect Speaker.ring.calls.size - earlier == notes
}

test "a game can be played through with the browser's own audio" with test_tabs {
  set_time_limit(120s)
  tab = open_tab("/")
  dress_the_duke(tab)
  expect tab.is_visible("Next room")
}
