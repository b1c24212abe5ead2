// When a cairn can be taken back, and what it leaves behind.
import ./calendar { day_seconds }
import ./staging {
  build_at, build_lit_cairn_and_leave, cairn_sites, empty_cairn, far_left_site, far_right_site,
  middle_site, put_diver, run_until, starting_place,
}

test "cairns are taken back from the newest to the oldest, and then all four can be built again" {
  var lagoon = Lagoon(1)
  for _ in 0..2 {
    for site in cairn_sites { expect build_at(edit lagoon, site) succeeds }
    expect build_at(edit lagoon, vec2(190, 61)) fails Refusal.no_stones
    for taken, name in ["Last Cairn", "Pilgrim Cairn", "Lantern Cairn", "Diver's Cairn"] {
      expect lagoon.take_back_cairn().name == name and lagoon.habitat.cairns_left() == taken + 1
    }

    expect lagoon.take_back_cairn() fails Refusal.no_cairn
    expect lagoon.habitat.shelters == shelter.natural_shelters()
  }
}

test "a cairn that's taken back before any time passes leaves the next two months as they were" {
  set_time_limit(3m)
  var lagoon = Lagoon(1)
  _ = build_at(edit lagoon, middle_site)
  _ = lagoon.take_back_cairn()
  put_diver(edit lagoon, starting_place)
  lagoon.run(60 * day_seconds)
  expect lagoon.habitat.ledger.corals[..5] == [10_372, 7406, 7373, 1, 1]
}

test "a cairn that no fish has chosen in a month is taken back, and the grass grows over its place" {
  set_time_limit(3m)
  var lagoon = Lagoon(4)
  cairn = build_at(edit lagoon, far_right_site)
  put_diver(edit lagoon, starting_place)
  lagoon.run(30 * day_seconds)
  expect count_who_know(lagoon, cairn.id) > 100 and lagoon.habitat.grass_at(cairn.at) == 0

  expect lagoon.take_back_cairn() == cairn and lagoon.habitat.grass_at(cairn.at) == 0
  lagoon.run(3 * day_seconds)
  expect lagoon.habitat.grass_at(cairn.at) > 5 and count_who_know(lagoon, cairn.id) == 0
}

test "a cairn stays while it's home to even one fish, by day or night, and so do those before it" {
  var lagoon = Lagoon(1)
  _ = build_at(edit lagoon, far_left_site)
  gather(edit lagoon, build_lit_cairn_and_leave(edit lagoon, middle_site), 1)
  run_until(edit lagoon, each(F32(0.3), 0.8))
  before = copy lagoon
  expect lagoon.take_back_cairn() fails Refusal.inhabited("Lantern Cairn", 1)
  expect lagoon.habitat.shelters.size == 7 and lagoon.torch_hung_on == 6
  expect lagoon.society.minds == before.society.minds
  expect nutrients.contents(lagoon.habitat.ledger) == nutrients.contents(before.habitat.ledger)
}

test "a cairn that the diver has emptied gives its coral to the water, and nothing to the next" {
  set_time_limit(3m)
  var lagoon = Lagoon(each(1, 2))
  _ = build_lit_cairn_and_leave(edit lagoon, middle_site)
  lagoon.run(20 * day_seconds)
  empty_cairn(edit lagoon, 5)
  (was, minds) = (copy lagoon.habitat.ledger, copy lagoon.society.minds)
  alarms = copy lagoon.society.alarms
  expect was.corals[5] > 200 and alarms[5] > 20 and minds.any(mind => mind.is_fond_of(5))

  _ = lagoon.take_back_cairn()
  expect build_at(edit lagoon, far_right_site).name == "Diver's Cairn"
  now = lagoon.habitat.ledger
  expect now.water == was.water + was.corals[5] and now.corals == was.corals[..5] + [0, 0, 0, 0]
  expect now.meadow == was.meadow and now.bellies == was.bellies
  expect lagoon.society.alarms[..5] == alarms[..5] and lagoon.society.alarms[5] == 0
  for fish, mind in lagoon.society.minds {
    var expected = copy minds[fish]
    (expected.memory[5], expected.fondness[5]) = (0, 0)
    expect mind == expected
  }
}

test "even the largest coral goes into the water whole, when the last cairn is taken back" {
  var lagoon = Lagoon(1)
  for site in cairn_sites { _ = build_at(edit lagoon, site) }

  edit ledger = lagoon.habitat.ledger
  while ledger.pass(:coral(0), :water) {}
  for _ in 0..10_500 {
    _ = ledger.pass(:water, :meadow(0))
    expect ledger.pass(:meadow(0), :belly(0)) and ledger.pass(:belly(0), :coral(8))
  }

  water = copy ledger.water
  expect lagoon.take_back_cairn().name == "Last Cairn"
  expect lagoon.habitat.ledger.water == water + 10_500 and lagoon.habitat.coral(8) == 0
}

test "fish that circled a cairn's torch can grow fond of the next cairn in the same night" {
  var lagoon = Lagoon(1)
  _ = build_lit_cairn_and_leave(edit lagoon, middle_site)
  run_until(edit lagoon, 0.8)
  circling = lagoon.snappers.filter(
    fish => fish.activity is :following and lagoon.society.minds[fish.id].is_fond_of(5)
  )

  _ = lagoon.take_back_cairn()
  expect lagoon.torch_hung_on is none and lagoon.diver.is_torch_on
  _ = build_lit_cairn_and_leave(edit lagoon, middle_site)
  lagoon.run(0.25)
  expect circling.count(fish => lagoon.society.minds[fish.id].fondness[5] == 30) > 5
}

test "the barracuda swims off if its cairn is taken back, and keeps to any other school" {
  var lagoon = Lagoon(1)
  _ = build_at(edit lagoon, middle_site)
  haunt = each(5, 1)
  (lagoon.calendar.hour, lagoon.barracuda.haunt) = (0.15, haunt)
  lagoon.run(5)
  expect lagoon.barracuda.at.x > 0

  _ = lagoon.take_back_cairn()
  lagoon.run(10)
  expect (lagoon.barracuda.at.x > 0) == (haunt == 1)
}
