import math
import shading { Vec2, vec2 }
import ./calendar { day_seconds }
import ./staging {
  build_at, build_lit_cairn_and_leave, cairn_sites, empty_cairn, far_left_site, far_right_site,
  hang_torch_and_leave, middle_site, open_water, over_far_rock, over_lone_rock, put_diver,
  run_until, starting_place,
}

fn count_at_rest(lagoon: Lagoon) -> Int {
  schools = lagoon.schools()
  lagoon.snappers.count(fish => schools[lagoon.society.home_of(fish.id)].holds(fish))
}

// How far each fish is from the next, on average.
fn spacing(lagoon: Lagoon) -> F32 {
  var sum: F32 = 0
  for fish in lagoon.snappers {
    others = lagoon.snappers.filter(other => other.id != fish.id)
    sum += others.map(other => (other.at - fish.at).length()).min() else 0
  }

  sum / F32(fish_count)
}

test "the fish pack by day, file out at dusk, scatter by night and regroup in the morning" {
  var lagoon = Lagoon(1)
  expect count_at_rest(lagoon) == fish_count and spacing(lagoon) < 1

  run_until(edit lagoon, 0.54)
  expect 100 < count_at_rest(lagoon) < 320
  expect lagoon.snappers.count(fish => fish.activity is :filing(_)) > 80

  run_until(edit lagoon, 0.9)
  expect lagoon.snappers.all(fish => fish.activity is :hunting(_, _)) and spacing(lagoon) > 2.2

  run_until(edit lagoon, 0.25)
  expect count_at_rest(lagoon) == fish_count and spacing(lagoon) < 1
}

test "what's eaten by night reaches the coral by day, and only where fish rest" {
  var lagoon = Lagoon(1)
  run_until(edit lagoon, 0.999)
  night = copy lagoon.habitat.ledger
  expect night.bellies.sum() > 1400 and night.corals[0] < 9200

  run_until(edit lagoon, 0.47)
  day = lagoon.habitat.ledger
  expect day.bellies.sum() < 300
  for id in 0..5 { expect (day.corals[id] > night.corals[id]) == (id < 3) }
}

test "a school parts round the diver, is alarmed, and closes again afterward" {
  var lagoon = Lagoon(1)
  center = lagoon.schools()[0].center()
  expect lagoon.snappers.count(fish => (fish.at - center).length() < 5) > 10

  put_diver(edit lagoon, center)
  lagoon.run(6)
  expect lagoon.snappers.all(fish => (fish.at - center).length() > 5)
  expect lagoon.society.alarms[0] >= 4 and lagoon.society.alarms.sum() == lagoon.society.alarms[0]

  put_diver(edit lagoon, open_water)
  lagoon.run(3)
  expect lagoon.snappers.count(fish => (fish.at - center).length() < 5) > 10
}

fn count_following(lagoon: Lagoon) -> Int {
  lagoon.snappers.count(fish => fish.activity is :following)
}

fn count_who_know(lagoon: Lagoon, shelter: ShelterId) -> Int {
  lagoon.society.minds.count(mind => mind.remembers(shelter))
}

// The diver swims on until the torchlight falls on this place.
fn carry_light_to(edit lagoon: Lagoon, at: Vec2, seconds: Int) {
  lagoon.diver.head_for(at + vec2(shading.sign(lagoon.diver.at.x - at.x) * 19, -9))
  for _ in 0..seconds * 10 {
    lagoon.diver.swim(0.1)
    lagoon.run(0.1)
  }
}

fn lead_to_far_rock(is_torch_on: Bool) -> Lagoon {
  var lagoon = Lagoon(1)
  put_diver(edit lagoon, vec2(130, 72))
  lagoon.diver.is_torch_on = is_torch_on
  run_until(edit lagoon, 0.68)
  carry_light_to(edit lagoon, vec2(90, 75), 8)
  carry_light_to(edit lagoon, lagoon.habitat.shelters[4].at, 10)
  lagoon
}

test "hunters follow the torch to a rock that they wouldn't have seen, and leave when it goes out" {
  var lit = lead_to_far_rock(true)
  dark = lead_to_far_rock(false)
  expect count_following(lit) > 50 and count_following(dark) == 0
  expect count_who_know(lit, 4) > count_who_know(dark, 4) + 40

  lit.diver.is_torch_on = false
  lit.run(1)
  expect count_following(lit) == 0
}

fn fondness_of(lagoon: Lagoon, fish: FishId) -> List<Int> {
  lagoon.society.minds[fish].fondness[..5].map(fondness => Int(fondness))
}

test "fish that follow the torch past two rocks in one night have a fondness of 30 for each" {
  var lagoon = Lagoon(1)
  put_diver(edit lagoon, vec2(130, 82))
  lagoon.diver.is_torch_on = true
  run_until(edit lagoon, 0.7)
  for rock in 3..5 {
    carry_light_to(edit lagoon, lagoon.habitat.shelters[rock].at, 11)
  }

  expect lagoon.snappers.count(fish => fondness_of(lagoon, fish.id)[3..] == [30, 30]) > 20
  expect lagoon.society.minds.all(mind => mind.fondness.all(fondness => fondness is 0 | 30))
}

// Fish 7 looks about from over Lone Rock, and has to remember it. Returns its fondness for it.
fn glimpse_lone_rock(edit lagoon: Lagoon, activity: snapper.Activity) -> Int {
  edit fish = lagoon.snappers[7]
  (fish.at, fish.altitude, fish.activity) = (vec2(104, 91), 4, activity)
  lagoon.look_about(7)
  expect lagoon.society.minds[7].remembers(3)
  lagoon.society.minds[7].fondness[3]
}

test "a fish that sees a rock grows fond of it only while it follows a torch that's shining" {
  var lagoon = Lagoon(1)
  activity = each(snapper.Activity.following, :hunting(vec2(90, 80), 1), :filing(0), :sheltering)
  (is_on, hour) = (each(true, false), each(F32(0.8), 0.56, 0.01))
  (lagoon.diver.is_torch_on, lagoon.calendar.hour) = (is_on, hour)
  expect glimpse_lone_rock(edit lagoon, activity)
    == (if activity is :following and is_on and hour == 0.8 { 30 } else { 0 })
}

test "the torch draws no fish until late in the dusk" {
  var lagoon = Lagoon(1)
  put_diver(edit lagoon, vec2(70, 70))
  lagoon.diver.is_torch_on = true
  run_until(edit lagoon, 0.56)
  expect not lagoon.is_torch_shining() and count_following(lagoon) == 0

  run_until(edit lagoon, 0.7)
  expect lagoon.is_torch_shining() and count_following(lagoon) > 0
}

test "the barracuda alarms the school that it visits, and is gone by night" {
  var lagoon = Lagoon(1)
  run_until(edit lagoon, 0.1)
  expect lagoon.society.alarms[1] == 0 and lagoon.barracuda.at.x < -10

  run_until(edit lagoon, 0.46)
  expect lagoon.society.alarms[1] >= 5 and lagoon.society.alarms[2] == 0

  run_until(edit lagoon, 0.7)
  expect not (-10 < lagoon.barracuda.at.x < 210)
}

test "left alone for two months, the three reefs last and no new one grows" {
  set_time_limit(3m)
  var lagoon = Lagoon(each(1, 2))
  lagoon.run(60 * day_seconds)
  ledger = lagoon.habitat.ledger
  expect ledger.corals[..3].all(coral => coral > 5000) and ledger.corals[3..].sum() < 500
  expect ledger.meadow.sum() > 5000
}

// These are the corals that seed 1 had before there was any fondness.
test "a lagoon whose torch is never lit runs as it always has, and no fish is fond of anything" {
  set_time_limit(3m)
  var lagoon = Lagoon(1)
  lagoon.run(60 * day_seconds)
  expect lagoon.habitat.ledger.corals[..5] == [10_372, 7406, 7373, 1, 1]
  expect lagoon.society.minds.all(mind => mind.fondness.all(fondness => fondness == 0))
}

test "a diver who haunts one reef for a month grows new ones, which outlast the visit" {
  set_time_limit(3m)
  var lagoon = Lagoon(each(1, 2))
  put_diver(edit lagoon, lagoon.schools()[0].center())
  lagoon.run(30 * day_seconds)
  put_diver(edit lagoon, open_water)
  lagoon.run(30 * day_seconds)
  expect lagoon.habitat.coral(0) < 4000
  for id in 3..5 {
    expect lagoon.habitat.coral(id) > 2000 and lagoon.society.residents[id] > 30
  }
}

// The proofs cover each call that the lagoon makes. This checks that it makes the right calls.
test "fish move only at dawn to shelters they've been near, and coral grows only under its fish" {
  set_time_limit(3m)
  var lagoon = Lagoon(3), visits = Set<(Int, Int)>(), moves = 0
  put_diver(edit lagoon, lagoon.schools()[0].center())
  for _ in 0..6 * 640 {
    (society, corals) = (copy lagoon.society, copy lagoon.habitat.ledger.corals)
    lagoon.run(0.125)
    for fish in lagoon.snappers {
      home = lagoon.society.home_of(fish.id)
      if home != society.home_of(fish.id) {
        moves += 1
        expect lagoon.calendar.phase() == :dawn and visits.has((fish.id, home))
      }

      for place in lagoon.habitat.shelters {
        reach = place.radius(corals[place.id]) + 6
        if (fish.foot() - place.at).length() < reach { _ = visits.add((fish.id, place.id)) }
      }
    }

    for place in lagoon.habitat.shelters {
      if lagoon.habitat.coral(place.id) <= corals[place.id] { continue }
      expect lagoon.snappers.any(
        fish => fish.activity is :sheltering
          and lagoon.society.home_of(fish.id) == place.id
          and (fish.at - place.at).length() < 40
      )
    }
  }

  expect moves > 40
}

test "each bite and each gift is reported, for the picture to show" {
  var lagoon = Lagoon(1)
  run_until(edit lagoon, 0.63)
  eaten = lagoon.habitat.ledger.bellies.sum()
  run_until(edit lagoon, 0.99)
  expect lagoon.transfers.all(transfer => not transfer.is_gift)
  expect lagoon.transfers.size == lagoon.habitat.ledger.bellies.sum() - eaten

  run_until(edit lagoon, 0.47)
  expect lagoon.transfers.count(transfer => transfer.is_gift and transfer.to.y > transfer.from.y)
    > 1000
}

// The diver stirs the Rose Garden and the Cathedral by turns, and shows the cairn every third
// night.
test "over two months, a cairn that's shown to unsettled fish grows into a reef" {
  set_time_limit(3m)
  var lagoon = Lagoon(each(1, 2))
  cairn = build_at(edit lagoon, vec2(178, 48))
  for day in 0..60 {
    put_diver(edit lagoon, lagoon.schools()[2 - day / 15 % 2].center())
    run_until(edit lagoon, 0.7)
    if day % 3 == 0 {
      lagoon.diver.is_torch_on = true
      carry_light_to(edit lagoon, cairn.at, 12)
      lagoon.diver.is_torch_on = false
    }

    run_until(edit lagoon, 0.1)
  }

  expect lagoon.habitat.coral(cairn.id) > 2000 and lagoon.society.residents[cairn.id] > 40
}

test "the fish start with no memories" {
  expect Lagoon(1).society.minds.all(mind => mind.memory.all(days => days == 0))
}

test "a fish that swims high bites the patch under it, and not the one behind it in the picture" {
  var lagoon = Lagoon(1)
  (lagoon.snappers[7].at, lagoon.snappers[7].altitude) = (vec2(96, 64), 12)
  (behind, under) = (5 * 40 + 19, 7 * 40 + 19)
  var meadow = copy lagoon.habitat.ledger.meadow
  expect meadow[behind] > 0 and meadow[under] == 24 and lagoon.habitat.ledger.bellies[7] == 2

  for _ in 0..3 { lagoon.bite(7) }
  meadow[under] = 22
  expect lagoon.habitat.ledger.meadow == meadow and lagoon.habitat.ledger.bellies[7] == 4
}

// Gives every fish ample time to pass its two units, and returns what each of the three reefs and
// then the water has gained.
fn digest_all(edit lagoon: Lagoon) -> List<Int> {
  (corals, water) = (copy lagoon.habitat.ledger.corals, lagoon.habitat.ledger.water)
  schools = lagoon.schools()
  for id in 0..fish_count {
    for _ in 0..400 { lagoon.digest(id, schools) }
  }

  ledger = lagoon.habitat.ledger
  List.filled_by(3, id => ledger.corals[id] - corals[id]) + [ledger.water - water]
}

test "a calm school gives its own coral about 85 in 100 of its units" {
  var lagoon = Lagoon(1)
  gains = digest_all(edit lagoon)
  expect gains.sum() == 840
  for id, fish in [170, 133, 117] { expect 78 <= gains[id] * 100 / (2 * fish) <= 92 }
}

test "a frightened fish's units all drift past its coral" {
  var lagoon = Lagoon(1)
  for edit fish in lagoon.snappers { fish.fright = 1 }
  expect digest_all(edit lagoon) == [0, 0, 0, 840]
}

test "a fish that's leaving its school, is on its way in or is over another reef passes nothing" {
  var lagoon = Lagoon(1)
  elsewhere = lagoon.schools()[0].center()
  for edit fish in lagoon.snappers {
    match lagoon.society.home_of(fish.id) {
      0 => fish.activity = :filing(0)
      1 => fish.at = vec2(160, 45)
      else => fish.at = elsewhere
    }
  }

  expect digest_all(edit lagoon) == [0, 0, 0, 0]
}

// Puts a fish 10 units above this point of the seabed, and returns the shelters that it notices.
fn noticed_from(foot: Vec2) -> List<Int> {
  var lagoon = Lagoon(1)
  (lagoon.snappers[7].at, lagoon.snappers[7].altitude) = (foot - vec2(0, 10), 10)
  lagoon.look_about(7)
  List.filled_by(shelter_limit, id => id).filter(id => lagoon.society.minds[7].remembers(id))
}

// Lone Rock is at (104, 95), and Old Thicket at (48, 90). The seabed is seen at a slant, so a fish
// sees farther across the picture than up it.
test "a fish sees a bare rock from 8 units away, and a large reef from 20" {
  expect noticed_from(vec2(111.5, 95)) == [3] and noticed_from(vec2(112.5, 95)) == []
  expect noticed_from(vec2(104, 91)) == [3] and noticed_from(vec2(104, 90)) == []
  expect noticed_from(vec2(68, 90)) == [0] and noticed_from(vec2(69, 90)) == []
}

test "each dawn takes a day from every memory, apart from those of shelters that are in sight" {
  set_time_limit(3m)
  var lagoon = Lagoon(1)
  for _ in 0..17 {
    run_until(edit lagoon, 0.999)
    (minds, day) = (copy lagoon.society.minds, lagoon.calendar.day)
    lagoon.run(0.125)
    expect lagoon.calendar.day == day + 1
    for fish, mind in lagoon.society.minds {
      for place in lagoon.habitat.shelters {
        (left, foot) = (mind.memory[place.id], lagoon.snappers[fish].foot())
        expect left == max(minds[fish].memory[place.id] - 1, 0)
          or (left == 7 and place.is_visible_from(lagoon.habitat.coral(place.id), foot))
      }
    }
  }
}

// Frightens this many of the Cathedral's 133 fish for 100 ticks, and returns the shelters' alarms.
fn alarms_from(frightened: Int, activity: snapper.Activity) -> List<Int> {
  var lagoon = Lagoon(1)
  for edit fish in lagoon.snappers[170..170 + frightened] {
    (fish.fright, fish.activity) = (1, activity)
  }

  schools = lagoon.schools()
  for _ in 0..100 { lagoon.raise_alarms(schools) }
  lagoon.society.alarms.map(alarm => Int(alarm))
}

test "a shelter is disturbed once more than one in 25 of its fish are frightened at rest" {
  alarms = alarms_from(6, :sheltering)
  expect 20 < alarms[1] < 50 and alarms.sum() == alarms[1]
  expect alarms_from(5, :sheltering).sum() == 0
  expect alarms_from(133, :filing(0)).sum() == 0
}

test "every fish eats and passes something within three days" {
  var lagoon = Lagoon(1), eaters = Set<Int>(), givers = Set<Int>()
  for _ in 0..3 * 80 {
    before = copy lagoon.habitat.ledger.bellies
    lagoon.run(1)
    for fish, units in lagoon.habitat.ledger.bellies {
      if units > before[fish] { _ = eaters.add(fish) }
      if units < before[fish] { _ = givers.add(fish) }
    }
  }

  expect eaters.size == 420 and givers.size == 420
}

// It's early in the day, and just this many fish rest at this shelter.
fn gather(edit lagoon: Lagoon, shelter: ShelterId, fish: Int) {
  var minds = copy lagoon.society.minds
  for id, edit mind in minds {
    mind.home = if id < fish { shelter } else if shelter == 0 { 2 } else { 0 }
  }

  lagoon.society = Society(minds)
  lagoon.calendar.hour = 0.1
  lagoon.seat_fish()
}

// A disturbed shelter gains 1.4 of alarm a second, which comes to about 42 in this time.
const long_stay: F32 = 30

test "a diver who stays among three newcomers at a bare rock disturbs it" {
  var lagoon = Lagoon(1)
  gather(edit lagoon, 3, 3)
  put_diver(edit lagoon, lagoon.schools()[3].center())
  lagoon.run(long_stay)
  expect lagoon.snappers[..3].all(fish => fish.is_frightened())
  expect lagoon.society.alarms[3] > 20
}

test "a fish that's frightened on its way in doesn't disturb its shelter" {
  var lagoon = Lagoon(1)
  gather(edit lagoon, 3, 3)
  schools = lagoon.schools()
  away = each(vec2(25, 0), vec2(0, -13))
  for edit fish in lagoon.snappers[..3] { (fish.at, fish.fright) = (schools[3].center() + away, 1) }
  for _ in 0..100 { lagoon.raise_alarms(schools) }
  expect lagoon.society.alarms.sum() == 0
}

type Percent = Int where 0 <= it <= 100
type Doublings = Int where 0 <= it <= 7
type NaturalShelter = Int where 0 <= it < 5

test "a diver who stays anywhere in a school disturbs that shelter, whatever the school's size" (
  shelter: NaturalShelter,
  doublings: Doublings,
  bearing: Percent,
  outward: Percent,
) {
  set_time_limit(3m)
  var lagoon = Lagoon(1)
  gather(edit lagoon, shelter, 2.pow(doublings))

  school = lagoon.schools()[shelter]
  slot = shading.direction(F32(bearing) / 100 * math.tau) * (F32(outward) / 100)
  put_diver(edit lagoon, school.center() + slot * school.size)
  lagoon.run(long_stay)
  expect lagoon.society.alarms[shelter] > 20
}

test "fish that follow the torch go on eating" {
  var lagoon = lead_to_far_rock(true)
  followers = lagoon.snappers.filter(fish => fish.activity is :following).map(fish => fish.id)
  for id in followers {
    while lagoon.habitat.ledger.pass(:belly(id), :water) {}
  }

  lagoon.run(5)
  fed = followers.count(
    id => lagoon.snappers[id].activity is :following and lagoon.habitat.ledger.bellies[id] > 0
  )
  expect fed > 10
}

test "a fish that follows the torch to the surface still eats from the patch under it" {
  var lagoon = Lagoon(1), meadow = copy lagoon.habitat.ledger.meadow
  lagoon.calendar.hour = 0.8
  edit fish = lagoon.snappers[7]
  (fish.at, fish.altitude, fish.activity) = (vec2(96, 6), 70, :following)
  for _ in 0..200 { lagoon.follow_routine(7, 1) }
  meadow[7 * 40 + 19] -= 2
  expect lagoon.habitat.ledger.meadow == meadow and lagoon.habitat.ledger.bellies[7] == 4
}

// The lagoon's clock starts again after 100 days.
test "in the fourth month, fish still eat by night and feed their coral by day" {
  set_time_limit(3m)
  var lagoon = Lagoon(1)
  lagoon.run(102 * day_seconds)
  run_until(edit lagoon, 0.999)
  night = copy lagoon.habitat.ledger
  run_until(edit lagoon, 0.47)
  day = lagoon.habitat.ledger
  expect night.bellies.sum() > 1400 and day.bellies.sum() < 300
  expect day.corals.sum() > night.corals.sum()
}

test "each hunter circles a hung torch once a night for about three seconds, and isn't frightened" {
  var lagoon = Lagoon(1), earlier = Set<Int>()
  (from, needs_cairn) = each((over_lone_rock, false), (over_far_rock, false), (far_left_site, true))
  if needs_cairn { _ = build_at(edit lagoon, from) }
  id = hang_torch_and_leave(edit lagoon, from)
  for night in 1..=2 {
    run_until(edit lagoon, 0.56)
    var arrivals = [0; fish_count], ticks_beside = [0; fish_count]
    while lagoon.calendar.hour < 0.99 {
      was_following = lagoon.snappers.map(fish => fish.activity is :following)
      lagoon.run(0.25)
      for fish in lagoon.snappers {
        if fish.activity is not :following { continue }
        if not was_following[fish.id] { arrivals[fish.id] += 1 }
        if (fish.at - lagoon.habitat.shelters[id].hook()).length() < 9 {
          ticks_beside[fish.id] += 1
          expect not fish.is_frightened()
        }
      }
    }

    done = lagoon.snappers.filter(fish => arrivals[fish.id] > 0 and fish.activity is not :following)
    expect done.size > 25 and arrivals.max() == 1
    for fish in done {
      expect 10 <= ticks_beside[fish.id] <= 14 and fish.activity is :hunting(_, _)
      expect lagoon.society.minds[fish.id].fondness[id]
        == (if earlier.has(fish.id) { 50 } else { 30 })
    }

    expect night == 1 or done.count(fish => earlier.has(fish.id)) > 10
    for fish, mind in lagoon.society.minds {
      expect mind.fondness.sum(fondness => Int(fondness)) == mind.fondness[id]
      if mind.fondness[id] > 0 { _ = earlier.add(fish) }
    }
  }
}

// Holds fish 7 at this place for ten seconds of the night, and returns whether it was drawn.
fn is_drawn_from(edit lagoon: Lagoon, at: Vec2) -> Bool {
  lagoon.calendar.hour = 0.8
  (lagoon.snappers[7].at, lagoon.snappers[7].activity) = (at, :hunting(at, 1))
  for _ in 0..40 { lagoon.tick(lagoon.schools()) }
  lagoon.snappers[7].activity is :following
}

test "a held torch draws from 18 units, and a hung one from 30 while the diver draws none" {
  var lagoon = Lagoon(1)
  put_diver(edit lagoon, open_water)
  lagoon.diver.is_torch_on = true
  held = lagoon.diver.lure()
  expect is_drawn_from(edit lagoon, held + vec2(17, 0))
  expect not is_drawn_from(edit lagoon, held + vec2(19, 0))

  hook = lagoon.habitat.shelters[hang_torch_and_leave(edit lagoon, over_lone_rock)].hook()
  expect not is_drawn_from(edit lagoon, held)
  expect not is_drawn_from(edit lagoon, hook + vec2(31, 0))
  expect is_drawn_from(edit lagoon, hook + vec2(29, 0))

  lagoon.diver.is_torch_on = false
  expect not is_drawn_from(edit lagoon, hook)
}

test "a fish on its way to a hung torch isn't made fond of another rock that it passes" {
  var lagoon = Lagoon(1)
  _ = hang_torch_and_leave(edit lagoon, over_far_rock)
  lagoon.calendar.hour = 0.8
  expect glimpse_lone_rock(edit lagoon, :following) == 0
}

test "a fish that has left the hung torch follows it once it's held, and grows no fonder that night" {
  var lagoon = Lagoon(1)
  _ = hang_torch_and_leave(edit lagoon, over_lone_rock)
  run_until(edit lagoon, 0.85)
  visitors = lagoon.snappers.filter(
    fish => fondness_of(lagoon, fish.id)[3] == 30 and fish.activity is not :following
  )

  put_diver(edit lagoon, vec2(86, 86))
  expect lagoon.take_torch()
  carry_light_to(edit lagoon, lagoon.habitat.shelters[3].at, 8)
  back = visitors
    .map(fish => lagoon.snappers[fish.id])
    .filter(
      fish => fish.activity is :following
        and lagoon.habitat.shelters[3].is_visible_from(0, fish.foot())
    )
  expect back.size > 5 and visitors.all(fish => fondness_of(lagoon, fish.id)[3] == 30)
}

test "fish go back to hunting from a hung torch even if the diver hovers in front of it" {
  var lagoon = Lagoon(1)
  _ = hang_torch_and_leave(edit lagoon, over_lone_rock)
  put_diver(edit lagoon, lagoon.habitat.shelters[3].hook())
  run_until(edit lagoon, 0.76)
  drawn = lagoon.snappers.filter(fish => fish.activity is :following)
  lagoon.run(16)
  expect drawn.size > 10 and drawn.all(fish => lagoon.snappers[fish.id].activity is :hunting(_, _))
}

test "in two months a hung torch grows a reef that ruins no other, and that lasts without it" {
  set_time_limit(5m)
  var lagoon = Lagoon(each(1, 2))
  (from, needs_cairn) = each((over_lone_rock, false), (vec2(90, 60), true), (far_left_site, true))
  if needs_cairn { _ = build_at(edit lagoon, from) }
  id = hang_torch_and_leave(edit lagoon, from)
  lagoon.run(60 * day_seconds)
  expect lagoon.habitat.coral(id) >= 2000
  expect lagoon.habitat.ledger.corals[..3].all(coral => coral >= 3500)

  lagoon.diver.is_torch_on = false
  lagoon.run(60 * day_seconds)
  expect lagoon.habitat.coral(id) >= 2000
}

// Left on for all that time, the torch wears Rose Garden down to 665 units.
test "if the torch is switched off once Lone Rock is a reef, there are four reefs after 360 days" {
  set_time_limit(5m)
  var lagoon = Lagoon(7)
  id = hang_torch_and_leave(edit lagoon, over_lone_rock)
  for _ in 0..360 {
    lagoon.run(day_seconds)
    if lagoon.habitat.coral(id) >= 2000 { lagoon.diver.is_torch_on = false }
  }

  expect lagoon.habitat.ledger.corals[..4].all(coral => coral >= 3500)
}

test "fish that are driven from Old Thicket go mostly to the rock that has the torch" {
  set_time_limit(3m)
  var lagoon = Lagoon(each(1, 2))
  (lone_rock, far_rock) = (3, 4)
  (from, lit, unlit) =
    each((over_far_rock, far_rock, lone_rock), (over_lone_rock, lone_rock, far_rock))
  expect hang_torch_and_leave(edit lagoon, from) == lit
  put_diver(edit lagoon, lagoon.schools()[0].center())
  lagoon.run(30 * day_seconds)
  expect lagoon.habitat.coral(lit) >= 2 * lagoon.habitat.coral(unlit) > 0
}

// Sets the scene for another module's test. Each fish is in or out as the hour says, and a coral
// can only be made smaller than it is in a new lagoon.
pub fn stage(take minds: List<Mind>, corals: [Int], alarms: [Int], hour: F32) -> Lagoon {
  var lagoon = Lagoon(1)
  (lagoon.society, lagoon.calendar.hour) = (Society(minds), hour)
  for id, coral in corals {
    while lagoon.habitat.coral(id) > coral { _ = lagoon.habitat.ledger.pass(:coral(id), :water) }
  }

  for id, alarm in alarms {
    for _ in 0..alarm { lagoon.society.disturb(id) }
  }

  for edit fish in lagoon.snappers {
    if not routine.is_time_to_shelter(fish, hour) { fish.activity = :filing(0) }
  }

  lagoon
}

// This fish alone hunts beside the hung torch, and swims as it likes for ten seconds. No other fish
// moves or looks about, and no coral grows.
pub fn let_visit(edit lagoon: Lagoon, id: FishId) {
  while lagoon.calendar.phase() != :night {
    _ = lagoon.calendar.advance(1)
    lagoon.follow_routine(id, 1)
  }

  place = copy (lagoon.torch_host() else panic("the torch is hanging"))
  edit fish = lagoon.snappers[id]
  (fish.at, fish.activity) = (place.at + vec2(15, -3), :hunting(place.at, 100))
  (lure, is_shining) = (lagoon.lure(), lagoon.is_torch_shining())
  school = lagoon.schools()[lagoon.society.home_of(id)]
  for _ in 0..40 {
    edit body = lagoon.snappers[id]
    heed_torch(edit body, if is_shining { some(lure) } else { none }, 0.25, edit lagoon.rng)
    for _ in 0..2 { body.swim(routine.goal_of(body, school, lure, 0), [], 0.125) }
    lagoon.look_about(id)
  }
}

// Lets time pass for this fish alone until it next comes in. No other fish moves, no coral grows
// and no shelter is seen or disturbed.
pub fn let_choose(edit lagoon: Lagoon, id: FishId) {
  loop {
    was_out = lagoon.snappers[id].activity is not :sheltering
    if lagoon.calendar.advance(1) { lagoon.society.pass_day() }
    lagoon.follow_routine(id, 1)
    if was_out and lagoon.snappers[id].activity is :sheltering { return }
  }
}

test "cairns are taken back from the newest to the oldest, and then all four can be built again" {
  var lagoon = Lagoon(1)
  for _ in 0..2 {
    for site in cairn_sites { expect build_at(edit lagoon, site) succeeds }
    expect build_at(edit lagoon, vec2(190, 61)) fails Refusal.no_stones
    for taken, name in ["Last Cairn", "Pilgrim Cairn", "Lantern Cairn", "Diver's Cairn"] {
      expect lagoon.take_back_cairn().name == name and lagoon.habitat.cairns_left() == taken + 1
    }

    expect lagoon.take_back_cairn() fails Refusal.no_cairn
    expect lagoon.habitat.shelters == shelter.natural_shelters()
  }
}

test "a cairn that's taken back before any time passes leaves the next two months as they were" {
  set_time_limit(3m)
  var lagoon = Lagoon(1)
  _ = build_at(edit lagoon, middle_site)
  _ = lagoon.take_back_cairn()
  put_diver(edit lagoon, starting_place)
  lagoon.run(60 * day_seconds)
  expect lagoon.habitat.ledger.corals[..5] == [10_372, 7406, 7373, 1, 1]
}

test "a cairn that no fish has chosen in a month is taken back, and the grass grows over its place" {
  set_time_limit(3m)
  var lagoon = Lagoon(4)
  cairn = build_at(edit lagoon, far_right_site)
  put_diver(edit lagoon, starting_place)
  lagoon.run(30 * day_seconds)
  expect count_who_know(lagoon, cairn.id) > 100 and lagoon.habitat.grass_at(cairn.at) == 0

  expect lagoon.take_back_cairn() == cairn and lagoon.habitat.grass_at(cairn.at) == 0
  lagoon.run(3 * day_seconds)
  expect lagoon.habitat.grass_at(cairn.at) > 5 and count_who_know(lagoon, cairn.id) == 0
}

test "a cairn stays while it's home to even one fish, by day or night, and so do those before it" {
  var lagoon = Lagoon(1)
  _ = build_at(edit lagoon, far_left_site)
  gather(edit lagoon, build_lit_cairn_and_leave(edit lagoon, middle_site), 1)
  run_until(edit lagoon, each(F32(0.3), 0.8))
  before = copy lagoon
  expect lagoon.take_back_cairn() fails Refusal.inhabited("Lantern Cairn", 1)
  expect lagoon.habitat.shelters.size == 7 and lagoon.torch_hung_on == 6
  expect lagoon.society.minds == before.society.minds
  expect nutrients.contents(lagoon.habitat.ledger) == nutrients.contents(before.habitat.ledger)
}

test "a cairn that the diver has emptied gives its coral to the water, and nothing to the next" {
  set_time_limit(3m)
  var lagoon = Lagoon(each(1, 2))
  _ = build_lit_cairn_and_leave(edit lagoon, middle_site)
  lagoon.run(20 * day_seconds)
  empty_cairn(edit lagoon, 5)
  (was, minds) = (copy lagoon.habitat.ledger, copy lagoon.society.minds)
  alarms = copy lagoon.society.alarms
  expect was.corals[5] > 200 and alarms[5] > 20 and minds.any(mind => mind.is_fond_of(5))

  _ = lagoon.take_back_cairn()
  expect build_at(edit lagoon, far_right_site).name == "Diver's Cairn"
  now = lagoon.habitat.ledger
  expect now.water == was.water + was.corals[5] and now.corals == was.corals[..5] + [0, 0, 0, 0]
  expect now.meadow == was.meadow and now.bellies == was.bellies
  expect lagoon.society.alarms[..5] == alarms[..5] and lagoon.society.alarms[5] == 0
  for fish, mind in lagoon.society.minds {
    var expected = copy minds[fish]
    (expected.memory[5], expected.fondness[5]) = (0, 0)
    expect mind == expected
  }
}

test "even the largest coral goes into the water whole, when the last cairn is taken back" {
  var lagoon = Lagoon(1)
  for site in cairn_sites { _ = build_at(edit lagoon, site) }

  edit ledger = lagoon.habitat.ledger
  while ledger.pass(:coral(0), :water) {}
  for _ in 0..10_500 {
    _ = ledger.pass(:water, :meadow(0))
    expect ledger.pass(:meadow(0), :belly(0)) and ledger.pass(:belly(0), :coral(8))
  }

  water = copy ledger.water
  expect lagoon.take_back_cairn().name == "Last Cairn"
  expect lagoon.habitat.ledger.water == water + 10_500 and lagoon.habitat.coral(8) == 0
}

test "fish that circled a cairn's torch can grow fond of the next cairn in the same night" {
  var lagoon = Lagoon(1)
  _ = build_lit_cairn_and_leave(edit lagoon, middle_site)
  run_until(edit lagoon, 0.8)
  circling = lagoon.snappers.filter(
    fish => fish.activity is :following and lagoon.society.minds[fish.id].is_fond_of(5)
  )

  _ = lagoon.take_back_cairn()
  expect lagoon.torch_hung_on is none and lagoon.diver.is_torch_on
  _ = build_lit_cairn_and_leave(edit lagoon, middle_site)
  lagoon.run(0.25)
  expect circling.count(fish => lagoon.society.minds[fish.id].fondness[5] == 30) > 5
}

test "the barracuda swims off if its cairn is taken back, and keeps to any other school" {
  var lagoon = Lagoon(1)
  _ = build_at(edit lagoon, middle_site)
  haunt = each(5, 1)
  (lagoon.calendar.hour, lagoon.barracuda.haunt) = (0.15, haunt)
  lagoon.run(5)
  expect lagoon.barracuda.at.x > 0

  _ = lagoon.take_back_cairn()
  lagoon.run(10)
  expect (lagoon.barracuda.at.x > 0) == (haunt == 1)
}
