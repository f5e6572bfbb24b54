import test_tabs { BrowserTab, css, open_tab, wait }
import ./playing { Silence, converts, countdown }
import ./speaker { Speaker }

with test_tabs, Speaker = Silence {}

// Trades with the Duke, and doesn't wait for the round.
fn hurry(tab: BrowserTab, garment: Str) {
  tab.click(garment)
  tab.click(css("[data-mark=D]"))
}

test "the trade shows first, and then copies fly from each person who was copied" {
  tab = open_tab("/")
  hurry(tab, "Nightcap")
  expect converts(tab, :hat) == "D"
  expect tab.count(css(".bagged [data-route=D1] .dandy")) == 1
  expect tab.count(css(".copied .flight")) == 4
  for route in ["1A", "DA", "1C", "DC"] {
    expect tab.count(css(".copied [data-route='{route}'] .bedtime")) == 1
  }

  wait(1100ms)
  expect converts(tab, :hat) == "ACD" and tab.count(css(".flight")) == 0
}

test "moves made while garments are in the air all count" {
  tab = open_tab("/")
  for garment in ["Nightcap", "Pajamas", "Slippers"] { hurry(tab, garment) }
  tab.click(css("[data-mark='2']"))
  tab.click(css("[data-mark='1']"))
  expect tab.count(css(".verdict")) == 0
  wait(1100ms)
  expect tab.texts(css(".result")) == ["You took 4 moves, and par is 4."]
}

test "an undo or a restart in midair leaves nothing behind" {
  tab = open_tab("/")
  hurry(tab, "Nightcap")
  tab.click(each("Undo", "Restart"))
  expect converts(tab, :hat) == "" and tab.count(css(".flight")) == 0
  wait(2s)
  expect converts(tab, :hat) == "" and countdown(tab)[1] == "0 made, par 4"
}
