import test_tabs { css, open_tab, wait }
import ./playing { Silence, dress_the_duke, give }

test "a trade and each copy ring a note, unless the sound is off"
    with test_tabs, Speaker = Silence {} {
  tab = open_tab("/")
  give(tab, "Nightcap", "D")
  expect Speaker.ring.calls.size == 3

  tab.click("Sound")
  tab.reload()
  give(tab, "Nightcap", "D")
  expect Speaker.ring.calls.size == 3 and tab.attribute("Sound", "aria-pressed") == "false"
}

test "a win that's undone in midair plays no lullaby" with test_tabs, Speaker = Silence {} {
  tab = open_tab("/")
  for garment in ["Nightcap", "Pajamas", "Slippers"] { give(tab, garment, "D") }
  earlier = Speaker.ring.calls.size
  tab.click(css("[data-mark='2']"))
  tab.click("Undo")
  wait(5s)
  expect Speaker.ring.calls.size - earlier == 1
}

test "a game can be played through with the browser's own audio" with test_tabs {
  set_time_limit(120s)
  tab = open_tab("/")
  dress_the_duke(tab)
  expect tab.is_visible("Next room")
}
