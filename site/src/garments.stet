// What people wear, and the rule by which they copy it.

pub type Slot = hat | outfit | shoes

// Each style comes as a hat, an outfit and a pair of shoes.
pub type Style = bedtime | noble | military | dandy

pub data Garment { slot: Slot, style: Style }

// With one field for each slot, nobody can wear two hats or go barefoot.
pub data Attire { hat: Style, outfit: Style, shoes: Style }

pub const pajamas = Attire { hat: :bedtime, outfit: :bedtime, shoes: :bedtime }

pub fn Attire.style(self, slot: Slot) -> Style {
  match slot {
    :hat => @hat
    :outfit => @outfit
    :shoes => @shoes
  }
}

pub fn Attire.garment(self, slot: Slot) -> Garment { Garment { slot, style: @style(slot) } }

pub fn Attire.wearing(self, garment: Garment) -> Attire {
  claim result.garment(garment.slot) == garment
  claim every slot: Slot { slot == garment.slot or result.style(slot) == @style(slot) }

  match garment.slot {
    :hat => Attire { ..self, hat: garment.style }
    :outfit => Attire { ..self, outfit: garment.style }
    :shoes => Attire { ..self, shoes: garment.style }
  }
}

// Whether more than half of these people wear the garment.
pub spec fn most_wear(people: [Attire], slot: Slot, style: Style) -> Bool {
  2 * people.count(person => person.style(slot) == style) > people.size
}

// The style that a strict majority of these people wear in a slot, if there is one.
pub fn fashion(people: [Attire], slot: Slot) -> Style? {
  claim every style: Style { (result == some(style)) == most_wear(people, slot, style) }

  Style.all.first_where(style => {
    people.count(person => person.style(slot) == style) > people.size / 2
  })
}

// What someone wears after a look at the people whom they watch.
pub fn Attire.imitating(self, seen: [Attire]) -> Attire {
  claim follows_fashion(self, seen, result)

  // Nobody puts on a garment that they haven't seen.
  claim every slot: Slot {
    result.style(slot) == @style(slot)
      or any other in seen { other.style(slot) == result.style(slot) }
  }

  Attire {
    hat: fashion(seen, :hat) else @hat,
    outfit: fashion(seen, :outfit) else @outfit,
    shoes: fashion(seen, :shoes) else @shoes,
  }
}

// Whatever most of those seen wear is copied, and nothing else changes.
pub spec fn follows_fashion(before: Attire, seen: [Attire], after: Attire) -> Bool {
  every slot: Slot {
    (every style: Style {
      if most_wear(seen, slot, style) { after.style(slot) == style }
    }) and (after.style(slot) == before.style(slot) or most_wear(seen, slot, after.style(slot)))
  }
}
