// How the torch draws hunters and makes them fond of a shelter, and the reefs that it grows. Where
// it can be hung or taken is tested in dive.tests, by the answers to H.
import ./calendar { day_seconds }
import ./staging {
  build_at, far_left_site, hang_torch_and_leave, open_water, over_far_rock, over_lone_rock,
  put_diver, run_until,
}

fn count_following(lagoon: Lagoon) -> Int {
  lagoon.snappers.count(fish => fish.activity is :following)
}

// The diver swims on until the torchlight falls on this place.
fn carry_light_to(edit lagoon: Lagoon, at: Vec2, seconds: Int) {
  lagoon.diver.head_for(at + vec2(shading.sign(lagoon.diver.at.x - at.x) * 19, -9))
  for _ in 0..seconds * 10 {
    lagoon.diver.swim(0.1)
    lagoon.run(0.1)
  }
}

fn lead_to_far_rock(is_torch_on: Bool) -> Lagoon {
  var lagoon = Lagoon(1)
  put_diver(edit lagoon, vec2(130, 72))
  lagoon.diver.is_torch_on = is_torch_on
  run_until(edit lagoon, 0.68)
  carry_light_to(edit lagoon, vec2(90, 75), 8)
  carry_light_to(edit lagoon, lagoon.habitat.shelters[4].at, 10)
  lagoon
}

fn fondness_of(lagoon: Lagoon, fish: FishId) -> List<Int> {
  lagoon.society.minds[fish].fondness[..5].map(fondness => Int(fondness))
}

// Fish 7 looks about from over Lone Rock, and has to remember it. Returns its fondness for it.
fn glimpse_lone_rock(edit lagoon: Lagoon, activity: snapper.Activity) -> Int {
  edit fish = lagoon.snappers[7]
  (fish.at, fish.altitude, fish.activity) = (vec2(104, 91), 4, activity)
  lagoon.look_about(7)
  expect lagoon.society.minds[7].remembers(3)
  lagoon.society.minds[7].fondness[3]
}

// Holds fish 7 at this place for ten seconds of the night, and returns whether it was drawn.
fn is_drawn_from(edit lagoon: Lagoon, at: Vec2) -> Bool {
  lagoon.calendar.hour = 0.8
  (lagoon.snappers[7].at, lagoon.snappers[7].activity) = (at, :hunting(at, 1))
  for _ in 0..40 { lagoon.tick(lagoon.schools()) }
  lagoon.snappers[7].activity is :following
}

test "hunters follow the torch to a rock that they wouldn't have seen, and leave when it goes out" {
  var lit = lead_to_far_rock(true)
  dark = lead_to_far_rock(false)
  expect count_following(lit) > 50 and count_following(dark) == 0
  expect count_who_know(lit, 4) > count_who_know(dark, 4) + 40

  lit.diver.is_torch_on = false
  lit.run(1)
  expect count_following(lit) == 0
}

test "fish that follow the torch past two rocks in one night have a fondness of 30 for each" {
  var lagoon = Lagoon(1)
  put_diver(edit lagoon, vec2(130, 82))
  lagoon.diver.is_torch_on = true
  run_until(edit lagoon, 0.7)
  for rock in 3..5 {
    carry_light_to(edit lagoon, lagoon.habitat.shelters[rock].at, 11)
  }

  expect lagoon.snappers.count(fish => fondness_of(lagoon, fish.id)[3..] == [30, 30]) > 20
  expect lagoon.society.minds.all(mind => mind.fondness.all(fondness => fondness is 0 | 30))
}

test "a fish that sees a rock grows fond of it only while it follows a torch that's shining" {
  var lagoon = Lagoon(1)
  activity = each(snapper.Activity.following, :hunting(vec2(90, 80), 1), :filing(0), :sheltering)
  (is_on, hour) = (each(true, false), each(F32(0.8), 0.56, 0.01))
  (lagoon.diver.is_torch_on, lagoon.calendar.hour) = (is_on, hour)
  expect glimpse_lone_rock(edit lagoon, activity)
    == (if activity is :following and is_on and hour == 0.8 { 30 } else { 0 })
}

test "the torch draws no fish until late in the dusk" {
  var lagoon = Lagoon(1)
  put_diver(edit lagoon, vec2(70, 70))
  lagoon.diver.is_torch_on = true
  run_until(edit lagoon, 0.56)
  expect not lagoon.is_torch_shining() and count_following(lagoon) == 0

  run_until(edit lagoon, 0.7)
  expect lagoon.is_torch_shining() and count_following(lagoon) > 0
}

test "fish that follow the torch go on eating" {
  var lagoon = lead_to_far_rock(true)
  followers = lagoon.snappers.filter(fish => fish.activity is :following).map(fish => fish.id)
  for id in followers {
    while lagoon.habitat.ledger.pass(:belly(id), :water) {}
  }

  lagoon.run(5)
  fed = followers.count(
    id => lagoon.snappers[id].activity is :following and lagoon.habitat.ledger.bellies[id] > 0
  )
  expect fed > 10
}

test "a fish that follows the torch to the surface still eats from the patch under it" {
  var lagoon = Lagoon(1), meadow = copy lagoon.habitat.ledger.meadow
  lagoon.calendar.hour = 0.8
  edit fish = lagoon.snappers[7]
  (fish.at, fish.altitude, fish.activity) = (vec2(96, 6), 70, :following)
  for _ in 0..200 { lagoon.follow_routine(7, 1) }
  meadow[7 * 40 + 19] -= 2
  expect lagoon.habitat.ledger.meadow == meadow and lagoon.habitat.ledger.bellies[7] == 4
}

// The diver stirs the Rose Garden and the Cathedral by turns, and shows the cairn every third
// night.
test "over two months, a cairn that's shown to unsettled fish grows into a reef" {
  set_time_limit(3m)
  var lagoon = Lagoon(each(1, 2))
  cairn = build_at(edit lagoon, vec2(178, 48))
  for day in 0..60 {
    put_diver(edit lagoon, lagoon.schools()[2 - day / 15 % 2].center())
    run_until(edit lagoon, 0.7)
    if day % 3 == 0 {
      lagoon.diver.is_torch_on = true
      carry_light_to(edit lagoon, cairn.at, 12)
      lagoon.diver.is_torch_on = false
    }

    run_until(edit lagoon, 0.1)
  }

  expect lagoon.habitat.coral(cairn.id) > 2000 and lagoon.society.residents[cairn.id] > 40
}

test "each hunter circles a hung torch once a night for about three seconds, and isn't frightened" {
  var lagoon = Lagoon(1), earlier = Set<Int>()
  (from, needs_cairn) = each((over_lone_rock, false), (over_far_rock, false), (far_left_site, true))
  if needs_cairn { _ = build_at(edit lagoon, from) }
  id = hang_torch_and_leave(edit lagoon, from)
  for night in 1..=2 {
    run_until(edit lagoon, 0.56)
    var arrivals = [0; fish_count], ticks_beside = [0; fish_count]
    while lagoon.calendar.hour < 0.99 {
      was_following = lagoon.snappers.map(fish => fish.activity is :following)
      lagoon.run(0.25)
      for fish in lagoon.snappers {
        if fish.activity is not :following { continue }
        if not was_following[fish.id] { arrivals[fish.id] += 1 }
        if (fish.at - lagoon.habitat.shelters[id].hook()).length() < 9 {
          ticks_beside[fish.id] += 1
          expect not fish.is_frightened()
        }
      }
    }

    done = lagoon.snappers.filter(fish => arrivals[fish.id] > 0 and fish.activity is not :following)
    expect done.size > 25 and arrivals.max() == 1
    for fish in done {
      expect 10 <= ticks_beside[fish.id] <= 14 and fish.activity is :hunting(_, _)
      expect lagoon.society.minds[fish.id].fondness[id]
        == (if earlier.has(fish.id) { 50 } else { 30 })
    }

    expect night == 1 or done.count(fish => earlier.has(fish.id)) > 10
    for fish, mind in lagoon.society.minds {
      expect mind.fondness.sum(fondness => Int(fondness)) == mind.fondness[id]
      if mind.fondness[id] > 0 { _ = earlier.add(fish) }
    }
  }
}

test "a held torch draws from 18 units, and a hung one from 30 while the diver draws none" {
  var lagoon = Lagoon(1)
  put_diver(edit lagoon, open_water)
  lagoon.diver.is_torch_on = true
  held = lagoon.diver.lure()
  expect is_drawn_from(edit lagoon, held + vec2(17, 0))
  expect not is_drawn_from(edit lagoon, held + vec2(19, 0))

  hook = lagoon.habitat.shelters[hang_torch_and_leave(edit lagoon, over_lone_rock)].hook()
  expect not is_drawn_from(edit lagoon, held)
  expect not is_drawn_from(edit lagoon, hook + vec2(31, 0))
  expect is_drawn_from(edit lagoon, hook + vec2(29, 0))

  lagoon.diver.is_torch_on = false
  expect not is_drawn_from(edit lagoon, hook)
}

test "a fish on its way to a hung torch isn't made fond of another rock that it passes" {
  var lagoon = Lagoon(1)
  _ = hang_torch_and_leave(edit lagoon, over_far_rock)
  lagoon.calendar.hour = 0.8
  expect glimpse_lone_rock(edit lagoon, :following) == 0
}

test "a fish that has left the hung torch follows it once it's held, and grows no fonder that night" {
  var lagoon = Lagoon(1)
  _ = hang_torch_and_leave(edit lagoon, over_lone_rock)
  run_until(edit lagoon, 0.85)
  visitors = lagoon.snappers.filter(
    fish => fondness_of(lagoon, fish.id)[3] == 30 and fish.activity is not :following
  )

  put_diver(edit lagoon, vec2(86, 86))
  expect lagoon.take_torch()
  carry_light_to(edit lagoon, lagoon.habitat.shelters[3].at, 8)
  back = visitors
    .map(fish => lagoon.snappers[fish.id])
    .filter(
      fish => fish.activity is :following
        and lagoon.habitat.shelters[3].is_visible_from(0, fish.foot())
    )
  expect back.size > 5 and visitors.all(fish => fondness_of(lagoon, fish.id)[3] == 30)
}

test "fish go back to hunting from a hung torch even if the diver hovers in front of it" {
  var lagoon = Lagoon(1)
  _ = hang_torch_and_leave(edit lagoon, over_lone_rock)
  put_diver(edit lagoon, lagoon.habitat.shelters[3].hook())
  run_until(edit lagoon, 0.76)
  drawn = lagoon.snappers.filter(fish => fish.activity is :following)
  lagoon.run(16)
  expect drawn.size > 10 and drawn.all(fish => lagoon.snappers[fish.id].activity is :hunting(_, _))
}

test "in two months a hung torch grows a reef that ruins no other, and that lasts without it" {
  set_time_limit(5m)
  var lagoon = Lagoon(each(1, 2))
  (from, needs_cairn) = each((over_lone_rock, false), (vec2(90, 60), true), (far_left_site, true))
  if needs_cairn { _ = build_at(edit lagoon, from) }
  id = hang_torch_and_leave(edit lagoon, from)
  lagoon.run(60 * day_seconds)
  expect lagoon.habitat.coral(id) >= 2000
  expect lagoon.habitat.ledger.corals[..3].all(coral => coral >= 3500)

  lagoon.diver.is_torch_on = false
  lagoon.run(60 * day_seconds)
  expect lagoon.habitat.coral(id) >= 2000
}

// Left on for all that time, the torch wears Rose Garden down to 665 units.
test "if the torch is switched off once Lone Rock is a reef, there are four reefs after 360 days" {
  set_time_limit(5m)
  var lagoon = Lagoon(7)
  id = hang_torch_and_leave(edit lagoon, over_lone_rock)
  for _ in 0..360 {
    lagoon.run(day_seconds)
    if lagoon.habitat.coral(id) >= 2000 { lagoon.diver.is_torch_on = false }
  }

  expect lagoon.habitat.ledger.corals[..4].all(coral => coral >= 3500)
}

test "fish that are driven from Old Thicket go mostly to the rock that has the torch" {
  set_time_limit(3m)
  var lagoon = Lagoon(each(1, 2))
  (lone_rock, far_rock) = (3, 4)
  (from, lit, unlit) =
    each((over_far_rock, far_rock, lone_rock), (over_lone_rock, lone_rock, far_rock))
  expect hang_torch_and_leave(edit lagoon, from) == lit
  put_diver(edit lagoon, lagoon.schools()[0].center())
  lagoon.run(30 * day_seconds)
  expect lagoon.habitat.coral(lit) >= 2 * lagoon.habitat.coral(unlit) > 0
}
