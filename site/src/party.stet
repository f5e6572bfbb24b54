// What a party is known by: its kind and its number, as they're shown, typed and put in a link.
import json { Json }
import time
import unicode
import ./room { Scorecard }

pub const last_number = 999_999

pub type PartyNumber = Int where 1 <= it <= last_number

// No guest starts in at least `unseen` of your three garments.
pub table Kind | title: Str  | fewest_guests: Int | most_guests: Int | lower_par: u8 | unseen: Int {
  tea          | "Tea Party" | 5                  | 6                | 3             | 1
  reception    | "Reception" | 7                  | 8                | 5             | 2
  ball         | "Ball"      | 8                  | 10               | 7             | 3
}

pub data Party { kind: Kind, number: PartyNumber }

pub Kind is Json
pub Party is Json

pub fn Party.name(self) -> Text { "{@kind.title} {@number}" }

// What stands for the party in a link.
pub fn Party.code(self) -> Text { "{@kind.name}-{@number}" }

// The hall is made to fit the par, so a list of parties can show crowns without making their halls.
pub fn Party.par(self) -> u8 {
  claim match @kind {
    :tea => result is 3 | 4
    :reception => result is 5 | 6
    :ball => result is 7 | 8
  }

  @kind.lower_par + u8(@number % 2)
}

pub fn Party.card(self) -> Scorecard { Scorecard { name: @name(), par: @par() } }

// Scores are kept by name, so no party can touch another's.
pub proof fn names_differ(a: Party, b: Party) { claim a == b or a.card().name != b.card().name }

pub fn parse_number(typed: Str) -> PartyNumber? {
  PartyNumber.of(try unicode.trim(typed).parse_digits(10))
}

pub fn party_named(name: Str) -> Party? {
  (title, number) = name.cut_last(' ')
  kind = try Kind.all.first_where(it => it.title == title)
  Party { kind, number: try parse_number(try number) }
}

pub fn party_coded(code: Str) -> Party? {
  (kind, number) = code.cut('-')
  Party { kind: try Kind.from_name(kind), number: try parse_number(try number) }
}

// A day's parties are numbered YYMMDD.
pub fn parties_on(day: time.Date) -> List<Party> {
  number = Int(day.year).floor_mod(100) * 10_000 + Int(day.month) * 100 + day.day
  Kind.all.map(kind => Party { kind, number })
}
