fn in_hats(hats: [Style]) -> List<Attire> { hats.map(hat => Attire { ..pajamas, hat }) }

test "a fashion needs more than half" {
  expect fashion(in_hats([:noble, :dandy, :noble]), :hat) == some(:noble)
  expect fashion(in_hats([:noble, :noble, :dandy, :noble]), :hat) == some(:noble)
  expect fashion(in_hats([:noble, :dandy]), :hat) is none
  expect fashion(in_hats([:noble, :noble, :dandy, :bedtime]), :hat) is none
  expect fashion([], :hat) is none
}

test "each garment is copied by itself" {
  seen = [
    Attire { hat: :bedtime, outfit: :noble, shoes: :dandy },
    Attire { hat: :bedtime, outfit: :dandy, shoes: :noble },
    Attire { hat: :noble, outfit: :bedtime, shoes: :noble },
  ]
  soldier = Attire { hat: :military, outfit: :military, shoes: :military }
  expect soldier.imitating(seen) == Attire { hat: :bedtime, outfit: :military, shoes: :noble }
}
