// Progress that was saved by an earlier version of the page, or has been damaged since.
import test_tabs { BrowserTab, open_blank_tab, open_tab }
import ./playing { Silence, dress_the_duke, enter, let_in, recent, scores, whereabouts }
import ./speaker { Speaker }

with test_tabs, Speaker = Silence {}

fn open_with(text: Str) -> BrowserTab {
  tab = open_blank_tab()
  tab.store(:local, "progress", text)
  tab.visit("/")
  tab
}

test "damaged progress gives no scores and no message, and its text is kept" {
  damaged = `{"fewest_moves":{"The Cloakroom":4.5,"The Grand Staircase":3}}`
  tab = open_with(damaged)
  expect tab.screen() == open_tab("/", browser: "newcomer").screen()
  expect scores(tab) == ["0 of 36 crowns", "Par 4", "Par 3"]
  dress_the_duke(tab)
  tab.reload()
  expect scores(tab) == ["3 of 36 crowns", "Par 4, your best 4", "Par 3", "1. The Cloakroom"]
  expect tab.stored(:local, "progress.unread") == damaged
}

test "every part of saved progress is read, and written back, under the name that it has always had" {
  text = `{"fewest_moves":{"The Cloakroom":4,"The Grand Staircase":4},"unaided":["The Cloakroom","The Grand Staircase"],"last_room":"Reception 17","recent":[{"kind":"reception","number":17},{"kind":"tea","number":2}]}`
  tab = open_with(text)
  let_in()
  expect whereabouts(tab) == "Reception 17: 0 made, par 6"
  expect tab.address() == "/?party=reception-17"
  expect recent(tab) == ["Reception 17", "Tea Party 2"]
  expect scores(tab)
    == ["5 of 36 crowns", "Par 4, your best 4", "Par 3, your best 4", "1. The Cloakroom"]
  enter(tab, 6)
  expect tab.stored(:local, "progress") == text.replace("Reception 17", "The Library")
  expect tab.stored(:session, "room") == `"The Library"`
}
