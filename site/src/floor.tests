import test_tabs { BrowserTab, css, open_tab }
import ./playing { Silence, choose, enter, in_seat, seat_at }
import ./speaker { Speaker }

with test_tabs, Speaker = Silence {}

fn middle(tab: BrowserTab, target: Str) -> F64 {
  box = tab.bounding_box(target)
  box.x + box.width / 2.0
}

test "an arrow's head is at the end that's nearer the seat being watched" {
  set_time_limit(120s)
  tab = open_tab("/")
  enter(tab, 2)

  // Only the Archbishop watches chair 1, which is to his left.
  choose(tab, "1")
  expect middle(tab, in_seat("1", ".rug")) < middle(tab, css(".audience .head"))
  expect middle(tab, css(".audience .head")) < middle(tab, css(".audience .shaft"))
  expect middle(tab, css(".audience .shaft")) < middle(tab, in_seat("A", ".rug"))
}

test "you're drawn in the chair that you moved to" {
  tab = open_tab("/")
  expect tab.attribute(css(".you"), "style") == "translate: 80px 318px;"
  choose(tab, "2")
  expect tab.attribute(css(".you"), "style") == "translate: 456px 318px;"
}

test "a seat that had the focus in a large room isn't looked for in a small one" {
  tab = open_tab("/")
  enter(tab, 12)
  tab.fire_event(seat_at("L"), "focus")
  enter(tab, 2)
  expect tab.count(css(".inspector h3")) == 1
}
