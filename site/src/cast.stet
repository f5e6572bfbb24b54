// The people at court. A seating plan names each by their initial.

pub type Hair = short | long | curls | bun | beard | moustache

pub table Courtier | title: Str   | hair: Hair | skin: Literal | hair_color: Literal {
  archbishop       | "Archbishop" | :beard     | "#f3c9a8"     | "#f4f1ec"
  baroness         | "Baroness"   | :bun       | "#a86b45"     | "#2e2030"
  countess         | "Countess"   | :long      | "#f8d9c0"     | "#c2562b"
  duke             | "Duke"       | :moustache | "#e9b48c"     | "#5b3a29"
  earl             | "Earl"       | :short     | "#8d5a3b"     | "#241a22"
  falconer         | "Falconer"   | :long      | "#d9a273"     | "#33262e"
  general          | "General"    | :moustache | "#f2bfa5"     | "#d9d6d2"
  herald           | "Herald"     | :short     | "#f8d9c0"     | "#dcae4a"
  infanta          | "Infanta"    | :bun       | "#e3b088"     | "#5a2f24"
  judge            | "Judge"      | :curls     | "#9a6442"     | "#f4f1ec"
  knight           | "Knight"     | :beard     | "#f0c4a0"     | "#b5532a"
  laureate         | "Laureate"   | :curls     | "#c98f62"     | "#3a2a33"
}

pub fn courtier(initial: Char) -> Courtier {
  Courtier.all.first_where(it => Char(it.title[0]) == initial)
    else panic("nobody at court has the initial {initial}")
}
