// Progress that was saved by an earlier version of the page, or has been damaged since.
import json
import test_tabs { BrowserTab, css, open_blank_tab, open_tab }
import ./helpers { tea }
import ./playing {
  Silence, ask, attend, dress_the_duke, enter, fidget, follow_hints, let_in, list_parties, recent,
  scores, whereabouts,
}
import ./speaker { Speaker }

with test_tabs, Speaker = Silence {}

fn open_with(text: Str) -> BrowserTab {
  tab = open_blank_tab()
  tab.store(:local, "progress", text)
  tab.visit("/")
  tab
}

test "damaged progress gives no scores and no message, and its text is kept" {
  damaged = `{"fewest_moves":{"The Cloakroom":4.5,"The Grand Staircase":3}}`
  tab = open_with(damaged)
  expect tab.screen() == open_tab("/", browser: "newcomer").screen()
  expect scores(tab) == ["0 of 36 crowns", "Par 4", "Par 3"]
  dress_the_duke(tab)
  tab.reload()
  expect scores(tab) == ["3 of 36 crowns", "Par 4, your best 4", "Par 3", "1. The Cloakroom"]
  expect tab.stored(:local, "progress.unread") == damaged
}

test "saved progress that makes no sense starts the palace afresh" {
  tab = open_tab("/")
  tab.store(:local, "progress", each("[1, 2", `{"last_room":"The Moat"}`))
  tab.store(:session, "room", each("[1, 2", `"The Moat"`))
  tab.reload()
  expect tab.is_visible("Room 1 of 12") and open_tab("/").is_visible("Room 1 of 12")
}

test "a saved best that no game could give is ignored, and a real win replaces it" {
  tab = open_tab("/")
  best = each(-5, 0, 3, 8)
  saved = `{"fewest_moves":{"The Cloakroom":BEST,"The Grand Staircase":4}}`
  tab.store(:local, "progress", saved.replace("BEST", "{best}"))
  tab.reload()
  expect scores(tab) == ["2 of 36 crowns", "Par 4", "Par 3, your best 4"]
  fidget(tab, 2)
  dress_the_duke(tab)
  tab.reload()
  expect scores(tab) == ["3 of 36 crowns", "Par 4, your best 6", "Par 3, your best 4"]
}

test "today's parties show the crowns of their bests, unless no game could give that best" {
  tab = open_tab("/")
  scores = `{"fewest_moves":{"Tea Party 270301":5,"Reception 270301":9,"Ball 270301":7}}`
  tab.store(:local, "progress", scores)
  list_parties(tab)
  expect tab.texts(css(".today small")) == ["Par 4, your best 5", "Par 6, your best 9", "Par 8"]
  expect [1, 2, 3].map(place => tab.count(css(".today .party:nth-child({place}) .missed")))
    == [1, 2, 3]
  expect tab.texts(css(".total")) == ["0 of 36 crowns"]
}

test "a saved mark with no best of par isn't believed, even after a hinted win in par" {
  saved = `{"fewest_moves":{"Tea Party 17":BEST},"unaided":["Tea Party 17"]}`
  var loaded = json.decode<Progress>(saved.replace("BEST", each("3", "5")))
  card = tea(17).card()
  expect not loaded.is_unaided(card)
  loaded.record_win(card, 4, 1)
  expect loaded.crowns(card) == 3 and not loaded.is_unaided(card)
}

test "every part of saved progress is read, and written back, under the name that it has always had" {
  text = `{"fewest_moves":{"The Cloakroom":4,"The Grand Staircase":4},"unaided":["The Cloakroom","The Grand Staircase"],"last_room":"Reception 17","recent":[{"kind":"reception","number":17},{"kind":"tea","number":2}]}`
  tab = open_with(text)
  let_in()
  expect whereabouts(tab) == "Reception 17: 0 made, par 6"
  expect tab.address() == "/?party=reception-17"
  expect recent(tab) == ["Reception 17", "Tea Party 2"]
  expect scores(tab)
    == ["5 of 36 crowns", "Par 4, your best 4", "Par 3, your best 4", "1. The Cloakroom"]
  enter(tab, 6)
  expect tab.stored(:local, "progress") == text.replace("Reception 17", "The Library")
  expect tab.stored(:session, "room") == `"The Library"`
}

test "a best that was saved before there were marks has none, until it's won again" {
  saved = `{"fewest_moves":{"The Cloakroom":4},"last_room":"The Cloakroom","recent":[]}`
  tab = open_with(saved)
  expect scores(tab) == ["3 of 36 crowns", "Par 4, your best 4", "Par 3"]

  // A hint saves nothing.
  _ = ask(tab)
  expect tab.stored(:local, "progress") == saved
  tab.reload()
  dress_the_duke(tab)
  expect scores(tab) == ["3 of 36 crowns", "Par 4, your best 4", "Par 3", "1. The Cloakroom"]
}

test "progress that was saved before there were parties outlasts a win at one" {
  tab = open_with(`{"fewest_moves":{"The Cloakroom":4},"last_room":"The Cloakroom"}`)
  attend(tab, tea(17))
  follow_hints(tab, 4)
  tab.reload()
  let_in()
  expect tab.texts(css(".best")) == ["Your best: 4"] and recent(tab) == ["Tea Party 17"]
  expect scores(tab) == ["3 of 36 crowns", "Par 4, your best 4", "Par 3"]
}
