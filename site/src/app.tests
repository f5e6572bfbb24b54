import test_tabs { css, open_tab }

with test_tabs

test "the first room shows its guests, what they wear and whom they watch" {
  tab = open_tab("/")
  expect tab.texts(css(".seat .name"))
    == ["Archbishop", "Baroness", "Duke", "Chair 2", "Countess", "Earl"]
  expect tab.attribute(css("[data-mark=C]"), "aria-label")
    == "Countess, in bicorne, uniform and boots, watching you, the Duke and the Earl"
  expect tab.count(css("[data-mark=D] .worn[data-style=dandy]")) == 3
  expect tab.count(css(".sightline")) == 12
}
