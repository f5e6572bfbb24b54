import test_tabs { css, open_tab }
import ./playing { Silence, enter, open_phone }
import ./speaker { Speaker }

with test_tabs, Speaker = Silence {}

test "the largest room fits a phone and a laptop, with the bag in sight" {
  set_time_limit(120s)
  (width, height) = each((360, 740), (1280, 650))
  tab = open_tab("/")
  tab.resize(width, height)
  enter(tab, 12)
  expect not tab.overflows_horizontally(css("html"))
  for part in [".bag", ".floor svg", ".arcade"] {
    box = tab.bounding_box(css(part))
    expect box.x >= 0.0 and box.x + box.width <= F64(width) and box.y + box.height <= F64(height)
  }
}

test "the sound button is on the screen of a small phone" {
  tab = open_phone()
  tab.resize(320, 568)
  box = tab.bounding_box("Sound")
  expect box.x + box.width <= 320.0
}

test "no run of clicks and reloads breaks the page" {
  set_time_limit(300s)
  open_tab("/").run_random_steps(150)
}
