// The rooms of the palace, in the order that they're played.
import ./garments { pajamas }
import ./party { Party }
import ./plan { invite, lay_out }
import ./room { Room }

const nightcap = pajamas.garment(:hat)
const spare_pajamas = pajamas.garment(:outfit)
const slippers = pajamas.garment(:shoes)

pub const rooms: List<Room> = [
  cloakroom,
  stairs,
  antechamber,
  gallery,
  orangery,
  library,
  terrace,
  council,
  music,
  mirrors,
  banquet,
  throne,
]

// A room's place in `rooms`.
pub fn room_named(name: Str) -> Int? { rooms.find_where(room => room.name == name) }

// Scores are kept by name, so no party can touch a room's.
pub proof fn no_room_is_a_party(party: Party) {
  claim every room in rooms { room.card().name != party.card().name }
}

const cloakroom = Room {
  name: "The Cloakroom",
  story: "You have come to a coronation in your pajamas. It's too late to change, so everyone else will have to.",
  tip: "Everyone here watches the Duke, and two of them watch you too. Give him all three spares, then change seat while it sinks in.",
  par: 4,
  hall: lay_out(
    [
      " A B",
      "1 D 2",
      " C E",
    ],
    '1',
    [
      invite('A', :noble, :noble, :noble, "1BD"),
      invite('B', :noble, :noble, :noble, "AD"),
      invite('C', :military, :military, :military, "1DE"),
      invite('D', :dandy, :dandy, :dandy, "AC"),
      invite('E', :military, :military, :military, "CD"),
    ],
    [nightcap, spare_pajamas, slippers],
  ),
}

const stairs = Room {
  name: "The Grand Staircase",
  story: "Nightcaps and slippers have gone up the stairs ahead of you. The pajamas are taking longer.",
  tip: "Some guests watch a chair. While you sit in it, you count as one of the people they see.",
  par: 3,
  hall: lay_out(
    [
      "1 A B 2",
      " C D E",
    ],
    '2',
    [
      invite('A', :bedtime, :noble, :bedtime, "1BD"),
      invite('B', :bedtime, :military, :bedtime, "AD"),
      invite('C', :bedtime, :military, :bedtime, "AD"),
      invite('D', :bedtime, :dandy, :bedtime, "BE"),
      invite('E', :bedtime, :dandy, :bedtime, "2BD"),
    ],
    [spare_pajamas],
  ),
}

const antechamber = Room {
  name: "The Antechamber",
  story: "These guests have been standing since dawn, and needed no persuading about the slippers.",
  tip: "The right guest for a hat may be the wrong one for an outfit. Try another seat.",
  par: 5,
  hall: lay_out(
    [
      "1 A B 2",
      " C D E",
    ],
    '1',
    [
      invite('A', :military, :military, :bedtime, "1BC"),
      invite('B', :dandy, :dandy, :bedtime, "2AE"),
      invite('C', :noble, :military, :bedtime, "AD"),
      invite('D', :dandy, :military, :bedtime, "BCE"),
      invite('E', :dandy, :noble, :bedtime, "BD"),
    ],
    [nightcap, spare_pajamas],
  ),
}

const gallery = Room {
  name: "The Portrait Gallery",
  story: "Forty ancestors look down from the walls, and not one of them is wearing a nightcap.",
  tip: "Give the Archbishop's camp a nightcap, take the chair the Countess watches, then give the other camp one.",
  par: 3,
  hall: lay_out(
    [
      " A B",
      "1 C 2",
      " D E",
    ],
    '1',
    [
      invite('A', :dandy, :bedtime, :bedtime, "BC"),
      invite('B', :dandy, :bedtime, :bedtime, "AC"),
      invite('C', :military, :bedtime, :bedtime, "2AE"),
      invite('D', :noble, :bedtime, :bedtime, "CE"),
      invite('E', :noble, :bedtime, :bedtime, "CD"),
    ],
    [nightcap, nightcap],
  ),
}

const orangery = Room {
  name: "The Orangery",
  story: "No rumor of you has reached this far. They are all dressed to the teeth.",
  tip: "Three fashions can travel at once, from one guest and in any order. Then help them along from both chairs.",
  par: 6,
  hall: lay_out(
    [
      " 1 A B",
      "C D E 2",
      " F G H",
    ],
    '1',
    [
      invite('A', :dandy, :dandy, :noble, "1BE"),
      invite('B', :dandy, :dandy, :noble, "AE"),
      invite('C', :noble, :military, :military, "1DF"),
      invite('D', :noble, :military, :dandy, "AG"),
      invite('E', :dandy, :noble, :noble, "2AD"),
      invite('F', :noble, :military, :military, "CD"),
      invite('G', :military, :noble, :dandy, "EF"),
      invite('H', :military, :noble, :military, "EG"),
    ],
    [nightcap, spare_pajamas, slippers],
  ),
}

const library = Room {
  name: "The Library",
  story: "You are down to your last spare nightcap, and one isn't going to do it.",
  tip: "Trade a court hat to get a nightcap back, from someone who will only copy it again.",
  par: 4,
  hall: lay_out(
    [
      " A B C",
      "D E 1 F",
      " 2 G H",
    ],
    '2',
    [
      invite('A', :dandy, :bedtime, :bedtime, "DE"),
      invite('B', :dandy, :bedtime, :bedtime, "AE"),
      invite('C', :military, :bedtime, :bedtime, "BF"),
      invite('D', :military, :bedtime, :bedtime, "2AE"),
      invite('E', :noble, :bedtime, :bedtime, "DG"),
      invite('F', :military, :bedtime, :bedtime, "CH"),
      invite('G', :noble, :bedtime, :bedtime, "2EH"),
      invite('H', :noble, :bedtime, :bedtime, "FG"),
    ],
    [nightcap],
  ),
}

const terrace = Room {
  name: "The North Terrace",
  story: "It's so drafty out here that nightcaps have caught on by themselves.",
  tip: "Every chair here is watched. Be in the right one as the fashion passes it.",
  par: 5,
  hall: lay_out(
    [
      " A 1 B",
      "C D E F",
      " G 2 3",
    ],
    '3',
    [
      invite('A', :bedtime, :noble, :military, "1CD"),
      invite('B', :bedtime, :dandy, :dandy, "1EF"),
      invite('C', :bedtime, :noble, :military, "DG"),
      invite('D', :bedtime, :noble, :noble, "1AE"),
      invite('E', :bedtime, :noble, :dandy, "1BF"),
      invite('F', :bedtime, :military, :dandy, "3BE"),
      invite('G', :bedtime, :noble, :military, "2CD"),
    ],
    [spare_pajamas, slippers],
  ),
}

const council = Room {
  name: "The Council Chamber",
  story: "The ermine party has held this room for three centuries, by always voting together.",
  tip: "A guest who sees no majority keeps what they have. A court outfit can split the vote.",
  par: 4,
  hall: lay_out(
    [
      " A B C",
      "D E F G",
      " 1 2 H",
    ],
    '2',
    [
      invite('A', :bedtime, :dandy, :bedtime, "BE"),
      invite('B', :bedtime, :noble, :bedtime, "CEF"),
      invite('C', :bedtime, :noble, :bedtime, "BF"),
      invite('D', :bedtime, :dandy, :bedtime, "AE"),
      invite('E', :bedtime, :military, :bedtime, "AF"),
      invite('F', :bedtime, :noble, :bedtime, "BH"),
      invite('G', :bedtime, :noble, :bedtime, "FH"),
      invite('H', :bedtime, :noble, :bedtime, "2FG"),
    ],
    [spare_pajamas, spare_pajamas],
  ),
}

const music = Room {
  name: "The Music Room",
  story: "The orchestra has noticed you, and has begun something very like a lullaby.",
  tip: "You have one spare of each kind, and each of them suits a different guest.",
  par: 6,
  hall: lay_out(
    [
      " A 1 B",
      "C D E F",
      " G 2 H",
    ],
    '2',
    [
      invite('A', :dandy, :noble, :noble, "1CD"),
      invite('B', :noble, :military, :noble, "1EF"),
      invite('C', :dandy, :noble, :noble, "AD"),
      invite('D', :military, :noble, :noble, "1EG"),
      invite('E', :military, :noble, :noble, "1BD"),
      invite('F', :noble, :dandy, :military, "EH"),
      invite('G', :dandy, :noble, :noble, "CD"),
      invite('H', :noble, :dandy, :dandy, "2EF"),
    ],
    [nightcap, spare_pajamas, slippers],
  ),
}

const mirrors = Room {
  name: "The Hall of Mirrors",
  story: "There appear to be several hundred of you, which is less help than you had hoped.",
  tip: "Two out of four is no majority. A guest who sees four people needs three to agree.",
  par: 6,
  hall: lay_out(
    [
      "1 A B C",
      " D 2 E 3",
      "F G H I",
    ],
    '1',
    [
      invite('A', :dandy, :noble, :bedtime, "BD"),
      invite('B', :military, :noble, :bedtime, "2ACE"),
      invite('C', :military, :noble, :bedtime, "3BE"),
      invite('D', :dandy, :dandy, :bedtime, "2FG"),
      invite('E', :military, :noble, :bedtime, "3BCH"),
      invite('F', :dandy, :dandy, :bedtime, "DG"),
      invite('G', :dandy, :military, :bedtime, "2FH"),
      invite('H', :noble, :noble, :bedtime, "2GI"),
      invite('I', :noble, :noble, :bedtime, "3EH"),
    ],
    [nightcap, spare_pajamas, spare_pajamas],
  ),
}

const banquet = Room {
  name: "The Banqueting Hall",
  story: "There are ten guests, eleven forks apiece, and very little left in your bag.",
  tip: "You will need to borrow something back, and keep the other fashions moving meanwhile.",
  par: 8,
  hall: lay_out(
    [
      " A B 1 C",
      "D E F G H",
      " I 2 3 J",
    ],
    '2',
    [
      invite('A', :noble, :noble, :dandy, "BE"),
      invite('B', :noble, :noble, :dandy, "1AF"),
      invite('C', :dandy, :dandy, :military, "1GH"),
      invite('D', :military, :military, :noble, "AI"),
      invite('E', :military, :military, :noble, "FI"),
      invite('F', :noble, :noble, :noble, "1BE"),
      invite('G', :dandy, :dandy, :dandy, "1FH"),
      invite('H', :dandy, :dandy, :military, "CG"),
      invite('I', :military, :military, :noble, "2DE"),
      invite('J', :dandy, :dandy, :military, "GH"),
    ],
    [nightcap, spare_pajamas, slippers],
  ),
}

const throne = Room {
  name: "The Throne Room",
  story: "This is it. The trumpeters are wetting their lips, and the crown is on its cushion.",
  tip: "Start the fashions in the middle of the room, then come back and help them along from the chair in the corner.",
  par: 9,
  hall: lay_out(
    [
      "A B C D 1",
      " E F G H 2",
      "I J 3 K L",
    ],
    '2',
    [
      invite('A', :military, :dandy, :military, "BE"),
      invite('B', :military, :dandy, :dandy, "CE"),
      invite('C', :military, :dandy, :dandy, "DF"),
      invite('D', :noble, :dandy, :noble, "1CG"),
      invite('E', :dandy, :noble, :military, "AFJ"),
      invite('F', :dandy, :noble, :military, "3GJ"),
      invite('G', :noble, :military, :noble, "DFH"),
      invite('H', :noble, :military, :noble, "DG"),
      invite('I', :dandy, :noble, :military, "EJ"),
      invite('J', :dandy, :noble, :military, "3EF"),
      invite('K', :noble, :military, :noble, "GH"),
      invite('L', :noble, :military, :noble, "2HK"),
    ],
    [nightcap, nightcap, spare_pajamas, slippers, slippers],
  ),
}
