import test_tabs { css, open_tab }
import ./playing { Silence, in_seat, seat_at }
import ./speaker { Speaker }

with test_tabs, Speaker = Silence {}

test "the first room shows its guests, what they wear and whom they watch" {
  tab = open_tab("/")
  expect tab.texts(css(".seat .name"))
    == ["Archbishop", "Baroness", "Duke", "Chair 2", "Countess", "Earl"]
  expect tab.attribute(seat_at("C"), "aria-label")
    == "Countess, in bicorne, uniform and boots, watching you, the Duke and the Earl"
  expect tab.count(in_seat("D", ".worn[data-style=dandy]")) == 3
  expect tab.count(css(".sightline")) == 12
}

test "no run of clicks and reloads breaks the page" {
  set_time_limit(300s)
  open_tab("/").run_random_steps(150)
}
