import test_tabs { css, open_tab }

with test_tabs

test "the legend and the help both explain a dotted arrow and the two taps" {
  tab = open_tab("/")
  dotted = "A dotted arrow points to an empty chair, which doesn't count until you sit in it."
  expect tab.has_text(css(".inspector"), dotted)
  expect tab.has_text(css(".inspector"), "one tap previews a move and a second makes it")
  tab.click("How to play")
  expect tab.has_text(css("dialog"), dotted)
  expect tab.has_text(css("dialog"), "it takes two taps: the first previews the move")
}

test "the help explains parties" {
  tab = open_tab("/")
  tab.click("How to play")
  expect tab.has_text(css("dialog"), "choose Parties in the list of rooms")
  expect tab.has_text(css("dialog"), "a number is the same party for everyone")
}

test "the help explains the mark" {
  tab = open_tab("/")
  tab.click("How to play")
  expect tab.has_text(css("dialog"), "a win in par with no hints is marked Unaided for good.")
}

test "the help promises no more of Undo and Restart than they do for a count of hints" {
  tab = open_tab("/")
  tab.click("How to play")
  expect tab.has_text(css("dialog"), "Undoing a move takes no hint back.")
  expect tab.has_text(css("dialog"), "After a move, Restart begins a game with none.")
}
