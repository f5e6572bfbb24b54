import json
import ./helpers { tea }

test "the recent parties are the last five different ones, newest first" {
  var progress = Progress()
  for number in [1, 2, 3, 4, 5, 6, 3] { progress.attend(tea(number)) }
  expect progress.recent.map(party => party.number) == [3, 6, 5, 4, 2]
  progress.attend(Party { kind: :ball, number: 3 })
  expect progress.recent[..2].map(party => party.name()) == ["Ball 3", "Tea Party 3"]
}

test "a win at a party counts for no other party, and not for the palace" {
  var progress = Progress()
  progress.record_win(tea(17).card(), 6, 0)
  expect progress.best(tea(17).card()) == some(6) and progress.crowns(tea(17).card()) == 1
  other = each(tea(1), tea(18), tea(170), Party { kind: :reception, number: 17 })
  expect progress.best(other.card()) is none and progress.total_crowns() == 0
}

test "the search for an unwon party passes over those that are won, even at the end of the range" {
  var progress = Progress()
  for number in [17, 18, 999_998, 999_999] { progress.record_win(tea(number).card(), 5, 0) }
  expect progress.unwon_party(:tea, 16) == some(tea(16))
  expect progress.unwon_party(:tea, 17) == some(tea(19))
  expect progress.unwon_party(:tea, 999_999) == some(tea(999_997))
  expect progress.unwon_party(:ball, 17) == some(Party { kind: :ball, number: 17 })
}

test "only a win in par with no hints is marked, and the mark outlasts later wins and saving" {
  var progress = Progress()
  card = tea(17).card()
  for (moves, hints, is_marked) in [
    (6, 0, false), (4, 1, false), (5, 0, false), (4, 0, true), (4, 4, true), (7, 0, true),
  ] {
    progress.record_win(card, moves, hints)
    progress = json.decode<Progress>(json.encode(progress))
    expect progress.is_unaided(card) == is_marked and not progress.is_unaided(tea(1).card())
  }
}
