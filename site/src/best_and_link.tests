import test_tabs { BrowserTab, css, open_tab }
import ./helpers { tea }
import ./party { Party }
import ./playing { Silence, attend, bag, enter, follow_hints, let_in, whereabouts }
import ./speaker { Speaker }

with test_tabs, Speaker = Silence {}

// Each seat's label has its guest's clothes and whom they watch.
fn description(tab: BrowserTab) -> List<Text?> {
  seats = List.filled_by(tab.count(css(".seat")), i => css(".seat:nth-of-type({i + 1})"))
  seats.map(seat => tab.attribute(seat, "aria-label"))
    + seats.map(seat => tab.attribute(seat, "transform"))
    + [some(bag(tab).join(", ")), some("{tab.count(css(".sightline"))} arrows")]
}

test "a copied link gives another player the party that you began with" {
  tab = open_tab("/")
  attend(tab, Party { kind: :ball, number: 5 })
  start = description(tab)
  follow_hints(tab, 1)
  tab.click("Copy link")
  expect tab.is_visible("Link copied.") and description(tab) != start
  link = tab.copied() else ""
  expect link.starts_with("http") and link.ends_with("/?party=ball-5")

  other = open_tab("/", browser: "friend")
  enter(other, 6)
  other.visit("/{link.cut_last('/').1 else ""}")
  let_in()
  expect whereabouts(other) == "Ball 5: 0 made, par 8" and description(other) == start
  enter(other, 6)
  other.reload()
  expect whereabouts(other) == "The Library: 0 made, par 4" and other.address() == "/"

  attend(tab, tea(5))
  expect tab.texts(css(".tip")) == ["Copy link"]
}
