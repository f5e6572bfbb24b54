import test_tabs { BrowserTab, css, open_blank_tab }
import ./playing { Silence, bag }
import ./speaker { Speaker }

with test_tabs, Speaker = Silence {}

fn open_phone() -> BrowserTab {
  tab = open_blank_tab()
  tab.add_touch_screen()
  tab.resize(390, 800)
  tab.visit("/")
  tab
}

// Taps a seat at these fractions of its width and its height.
fn tap_seat(tab: BrowserTab, mark: Str, across: F64, down: F64) {
  seat = css("[data-mark='{mark}']")
  box = tab.bounding_box(seat)
  tab.finger_down(seat, box.width * across, box.height * down)
  tab.finger_up()
}

test "a tap on a guest's hat trades for it" {
  tab = open_phone()
  tab.tap("Nightcap")
  tap_seat(tab, "D", 0.5, 0.2)
  expect bag(tab) == ["Top hat", "Pajamas", "Slippers"]
}
