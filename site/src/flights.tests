import test_tabs { BrowserTab, css, open_tab, wait }
import ./playing { Silence, converts, countdown, let_land, seat_at }
import ./speaker { Speaker }

with test_tabs, Speaker = Silence {}

// Trades with the Duke, and doesn't wait for the round.
fn hurry(tab: BrowserTab, garment: Str) {
  tab.click(garment)
  tab.click(seat_at("D"))
}

test "the trade shows first, and then copies fly from each person who was copied" {
  tab = open_tab("/")
  hurry(tab, "Nightcap")
  expect converts(tab, :hat) == "D"
  expect tab.count(css(".bagged [data-route=D1] .dandy")) == 1
  expect tab.count(css(".copied .flight")) == 4
  for route in ["1A", "DA", "1C", "DC"] {
    expect tab.count(css(".copied [data-route='{route}'] .bedtime")) == 1
  }

  let_land()
  expect converts(tab, :hat) == "ACD" and tab.count(css(".flight")) == 0
}

test "moves made while garments are in the air all count" {
  tab = open_tab("/")
  for garment in ["Nightcap", "Pajamas", "Slippers"] { hurry(tab, garment) }
  tab.click(seat_at("2"))
  tab.click(seat_at("1"))
  expect tab.count(css(".verdict")) == 0
  let_land()
  expect tab.texts(css(".result")) == ["You took 4 moves and no hints, and par is 4."]
}

test "an undo or a restart in midair leaves nothing behind" {
  tab = open_tab("/")
  hurry(tab, "Nightcap")
  tab.click(each("Undo", "Restart"))
  expect converts(tab, :hat) == "" and tab.count(css(".flight")) == 0
  wait(2s)
  expect converts(tab, :hat) == "" and countdown(tab)[1] == "0 made, par 4"
}

test "a garment that's picked in midair is still held, and is previewed once the round is over" {
  tab = open_tab("/")
  hurry(tab, "Nightcap")
  tab.press("3")
  tab.hover(seat_at("D"))
  expect converts(tab, :shoes) == "" and tab.count(css(".bubble")) == 0
  let_land()
  expect tab.texts(css(".pocket[aria-pressed=true]")) == ["Slippers"]
  expect converts(tab, :shoes) == "D" and converts(tab, :hat) == "ACD"
}

test "a second move in midair starts from the end of the first round, and gets its own full time" {
  tab = open_tab("/")
  hurry(tab, "Nightcap")
  wait(800ms)
  hurry(tab, "Slippers")
  wait(800ms)
  expect converts(tab, :hat) == "ACD" and converts(tab, :shoes) == "D"
  expect tab.count(css(".copied [data-route=DA] .bedtime")) == 1
  wait(300ms)
  expect converts(tab, :hat) == "ABCDE" and converts(tab, :shoes) == "ACD"
}
