test "the meadow is thick in the open, and bare around each shelter" {
  habitat = Habitat()
  expect habitat.ledger.corals[..5] == [9200, 7000, 6200, 0, 0]
  expect habitat.grass_at(vec2(95, 76)) == 24
  expect habitat.shelters.all(place => habitat.grass_at(place.at) == 0)
}

test "with no fish to feed it, a reef loses about an eighteenth of its coral in a day" {
  var rng = random.new(1)
  var habitat = Habitat()
  for _ in 0..320 { habitat.step(0.25, edit rng) }
  expect 8670 < habitat.coral(0) < 8740
  expect habitat.coral(3) == 0
}

test "four cairns can be built, each bare and clear of its neighbors" {
  var habitat = Habitat()
  expect habitat.build_cairn(vec2(70, 90)) fails Refusal.too_near("Old Thicket")
  expect habitat.build_cairn(vec2(-40, 55))
    == Shelter { id: 5, name: "Diver's Cairn", at: vec2(16, 55) }
  expect habitat.build_cairn(vec2(20, 55)) fails Refusal.too_near("Diver's Cairn")
  for at in [vec2(92, 68), vec2(175, 55), vec2(38, 62)] { expect habitat.build_cairn(at) succeeds }
  expect habitat.build_cairn(vec2(190, 72)) fails Refusal.no_stones
  expect nutrients.contents(habitat.ledger) == nutrients.contents(Habitat().ledger)
}
