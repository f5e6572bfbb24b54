// Steps that the page tests share.
import test_tabs { BrowserTab, css, wait }
import ./garments { Slot }
import ./speaker { Speaker }

// With the real speaker, any test that makes a move would need Chromium.
pub data Silence {}

pub Silence is Speaker {
  fn ring(self, _pitch: Int, _delay: F64) {}
}

// Clicks a seat, and lets the round play out.
pub fn choose(tab: BrowserTab, mark: Str) {
  tab.click(css("[data-mark='{mark}']"))
  wait(1100ms)
}

pub fn give(tab: BrowserTab, garment: Str, mark: Str) {
  tab.click(css(".pocket:nth-of-type({(bag(tab).find(garment) else panic("no {garment}")) + 1})"))
  choose(tab, mark)
}

pub fn bag(tab: BrowserTab) -> List<Text> { tab.texts(css(".pocket")) }

pub fn status(tab: BrowserTab) -> Text { tab.texts(css(".remarks")).join("") }

// The marks of the seats that match a selector, in the order of the alphabet.
pub fn marks(tab: BrowserTab, selector: Str) -> Text {
  "123ABCDEFGHIJKL".bytes
    .filter(mark => tab.count(css("[data-mark='{Char(mark)}']{selector}")) > 0)
    .utf8_lossy()
}

// The marks of the guests who are drawn in your garment.
pub fn converts(tab: BrowserTab, slot: Slot) -> Text {
  marks(tab, " .worn[data-slot={slot.name}][data-style=bedtime]")
}

pub fn countdown(tab: BrowserTab) -> List<Text> { tab.texts(css(".countdown > *")) }

// Wins the first room in par.
pub fn dress_the_duke(tab: BrowserTab) {
  for garment in ["Nightcap", "Pajamas", "Slippers"] { give(tab, garment, "D") }
  choose(tab, "2")
}

// Wastes moves in the first room, by going to the other chair and back.
pub fn fidget(tab: BrowserTab, moves: Int) {
  for move in 0..moves {
    choose(tab, if move % 2 == 0 { "2" } else { "1" })
  }
}

pub fn enter(tab: BrowserTab, room: Int) {
  tab.click(css("header button", showing: "Room"))
  tab.click(css(".room:nth-of-type({room})"))
}
