test "a typed number may have spaces around it and zeros before it" {
  expect parse_number(each("17", " 017 ", "\t17\u{a0}", "{"0".repeat(40)}17")) == some(17)
  expect parse_number("1") == some(1) and parse_number("999999") == some(999_999)
}

test "nothing else is a party's number" {
  expect parse_number(each("0", "1000000", "-3", "4.5", "abc", "")) is none
  expect parse_number(each(" ", "000", "+3", "1 7", "1,000", "1e3", "0x11", "9".repeat(40))) is none
}

test "a party is named for people and for links" {
  parties = Kind.all.map(kind => Party { kind, number: 17 })
  expect parties.map(it => it.name()) == ["Tea Party 17", "Reception 17", "Ball 17"]
  expect parties.map(it => it.code()) == ["tea-17", "reception-17", "ball-17"]
}

test "a party's name and its code both lead back to it" (party: Party) {
  expect party_named(party.name()) == some(party) and party_coded(party.code()) == some(party)
}

test "no other name or code leads to a party" {
  expect party_coded(each("ball-0", "picnic-3", "tea", "tea-", "-3", "tea--3", "tea-1-2", ""))
    is none
  expect party_named(each("The Library", "Ball", "Ball 0", "Party 3", "")) is none
}

test "a day has one party of each kind, numbered by its date" {
  (date, number) = each(("2027-01-08", 270108), ("2099-12-31", 991231), ("2100-01-01", 101))
  day = time.Date.parse(date) else panic("that's a date")
  expect parties_on(day).map(it => it.name())
    == ["Tea Party {number}", "Reception {number}", "Ball {number}"]
}
