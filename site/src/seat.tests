import test_tabs { BrowserTab, open_tab }
import ./playing { Silence, bag, countdown, let_land, open_phone, seat_at }
import ./speaker { Speaker }

with test_tabs, Speaker = Silence {}

// These fractions of a seat's height are on a guest's hat, face, outfit, shoes and name.
const heights = [0.2, 0.38, 0.6, 0.79, 0.92]

// A seat, and the point that's so far down it, just left of its middle.
fn point_on(tab: BrowserTab, mark: Str, height: F64) -> (Text, F64, F64) {
  seat = seat_at(mark)
  box = tab.bounding_box(seat)
  (seat, box.width * 0.42, box.height * height)
}

fn tap_twice(tab: BrowserTab, mark: Str, height: F64) {
  (seat, x, y) = point_on(tab, mark, height)
  for _ in 0..2 {
    tab.finger_down(seat, x, y)
    tab.finger_up()
  }
}

test "two taps on a guest's hat trade for it" {
  tab = open_phone()
  tab.tap("Nightcap")
  tap_twice(tab, "D", 0.2)
  expect bag(tab) == ["Top hat", "Pajamas", "Slippers"]
}

// The Duke is wearing the last of his finery when he gets the slippers, so his face changes too.
test "a room can be won by tapping, whichever part of the seats is tapped" {
  set_time_limit(120s)
  height = each(heights)
  tab = open_phone()
  for made, garment in ["Nightcap", "Pajamas", "Slippers"] {
    tab.tap(garment)
    tap_twice(tab, "D", height)
    expect countdown(tab)[1] == "{made + 1} made, par 4"
    let_land()
  }

  tap_twice(tab, "2", height)
  let_land()
  expect tab.is_visible("Next room")
}

test "a click on any part of a guest counts, even if they change clothes in the middle of it" {
  set_time_limit(120s)
  (height, landing) = (each(heights), each(0..3))
  tab = open_tab("/")
  tab.press("{landing + 1}")
  tab.click(seat_at("D"))

  // The Archbishop is about to copy the Duke, and is offered the next thing in the bag.
  tab.press("{(landing + 1) % 3 + 1}")
  (seat, x, y) = point_on(tab, "A", height)
  tab.point_at(seat, x, y)
  tab.pointer_down()
  let_land()
  tab.pointer_up()
  expect countdown(tab)[1] == "2 made, par 4"
}
