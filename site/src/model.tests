// A second statement of the rules, and a search that tries every move, to check the solver by.
//
// It reads a hall's fields and calls none of the game's code, and it never gives up on a line of
// play. To keep that affordable, it works out what can happen next to the hats, the outfits or the
// shoes just once for each way that they can lie.
import ./garments { Slot, Style }
import ./hall { Hall }

// One slot of a hall: your chair, what the guest in each seat wears, and what's in the bag.
data Layer { chair: Int, worn: List<Style?>, bag: List<Int> }

// The layers that can follow one, by their numbers. `idle` follows a trade in another slot.
data Sequels { idle: Int, sits: List<Int>, trades: List<Int> }

type Model {
  plan: Hall,
  layers: List<Layer> = [],
  numbers: Map<Layer, Int> = Map(),
  sequels: List<Sequels?> = [],
  is_won: List<Bool> = [],
}

// The fewest moves that win a hall, if it can be won within `limit`.
pub fn plain_par(hall: Hall, limit: Int) -> Int? {
  var model = Model { plan: hall }
  start = Slot.all.map(slot => model.number(layer_of(hall, slot)))
  if start.all(layer => model.is_won[layer]) { return 0 }

  var positions = Set.of([(start[0], start[1], start[2])])
  for length in 1..=limit {
    var reached = Set<(Int, Int, Int)>()
    for position in positions {
      for (hats, outfits, shoes) in model.after_each_move(position) {
        if model.is_won[hats] and model.is_won[outfits] and model.is_won[shoes] { return length }
        if length < limit { reached.add((hats, outfits, shoes)) }
      }
    }

    positions = reached
  }

  none
}

fn layer_of(hall: Hall, slot: Slot) -> Layer {
  worn = hall.seats.map(seat => {
    seat.guest.map(it => [it.attire.hat, it.attire.outfit, it.attire.shoes][Int(slot)])
  })

  bag = hall.bag.filter(it => it.slot == slot).map(it => Int(it.style)).sorted()
  Layer { chair: hall.your_seat, worn, bag }
}

fn Model.after_each_move(edit self, position: (Int, Int, Int)) -> List<(Int, Int, Int)> {
  for layer in [position.0, position.1, position.2] {
    if @sequels[layer] is none { @sequels[layer] = @work_out(copy @layers[layer]) }
  }

  hats = @sequels[position.0] else panic("it was just worked out")
  outfits = @sequels[position.1] else panic("it was just worked out")
  shoes = @sequels[position.2] else panic("it was just worked out")
  var next = List<(Int, Int, Int)>()
  for i in 0..hats.sits.size { next.push((hats.sits[i], outfits.sits[i], shoes.sits[i])) }
  for traded in hats.trades { next.push((traded, outfits.idle, shoes.idle)) }
  for traded in outfits.trades { next.push((hats.idle, traded, shoes.idle)) }
  for traded in shoes.trades { next.push((hats.idle, outfits.idle, traded)) }
  next
}

fn Model.work_out(edit self, layer: Layer) -> Sequels {
  var sits = List<Int>(), trades = List<Int>()
  for seat, style in layer.worn {
    if seat == layer.chair { continue }
    taken = style else {
      sits.push(@number(@round(Layer { ..layer, chair: seat })))
      continue
    }

    if not @are_beside(seat, layer.chair) { continue }
    for pocket, given in layer.bag {
      if given == Int(taken) { continue }
      var traded = copy layer
      traded.worn[seat] = Style.all[given]
      traded.bag[pocket] = Int(taken)
      traded.bag.sort()
      trades.push(@number(@round(traded)))
    }
  }

  Sequels { idle: @number(@round(layer)), sits, trades }
}

fn Model.are_beside(self, a: Int, b: Int) -> Bool {
  (from, to) = (@plan.seats[a].place, @plan.seats[b].place)
  (across, along) = ((Int(from.column) - to.column).abs(), (Int(from.row) - to.row).abs())
  along <= 1 and across + along == 2
}

fn Model.round(self, layer: Layer) -> Layer {
  var after = copy layer
  for seat in 0..layer.worn.size {
    guest = @plan.seats[seat].guest else continue
    seen = guest.watches.filter_map(watched => {
      if watched == layer.chair { some(Style.bedtime) } else { layer.worn[watched] }
    })

    for style in seen {
      if 2 * seen.count(other => other == style) > seen.size { after.worn[seat] = style }
    }
  }

  after
}

fn Model.number(edit self, layer: Layer) -> Int {
  if @numbers.get(layer) is some(known) { return known }
  @numbers[layer] = @layers.size
  @layers.push(layer)
  @sequels.push(none)
  @is_won.push(layer.worn.all(style => style is none | some(:bedtime)))
  @layers.size - 1
}
