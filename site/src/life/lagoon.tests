// The daily round: eating, feeding the coral, seeing, fright and moving house. The torch and the
// cairns have their own files, which can use the helpers here.
import math
import ./calendar { day_seconds }
import ./staging { open_water, put_diver, run_until }

fn count_who_know(lagoon: Lagoon, shelter: ShelterId) -> Int {
  lagoon.society.minds.count(mind => mind.remembers(shelter))
}

// It's early in the day, and just this many fish rest at this shelter.
fn gather(edit lagoon: Lagoon, shelter: ShelterId, fish: Int) {
  var minds = copy lagoon.society.minds
  for id, edit mind in minds {
    mind.home = if id < fish { shelter } else if shelter == 0 { 2 } else { 0 }
  }

  lagoon.society = Society(minds)
  lagoon.calendar.hour = 0.1
  lagoon.seat_fish()
}

fn count_at_rest(lagoon: Lagoon) -> Int {
  schools = lagoon.schools()
  lagoon.snappers.count(fish => schools[lagoon.society.home_of(fish.id)].holds(fish))
}

// How far each fish is from the next, on average.
fn spacing(lagoon: Lagoon) -> F32 {
  var sum: F32 = 0
  for fish in lagoon.snappers {
    others = lagoon.snappers.filter(other => other.id != fish.id)
    sum += others.map(other => (other.at - fish.at).length()).min() else 0
  }

  sum / F32(fish_count)
}

test "the fish pack by day, file out at dusk, scatter by night and regroup in the morning" {
  var lagoon = Lagoon(1)
  expect count_at_rest(lagoon) == fish_count and spacing(lagoon) < 1

  run_until(edit lagoon, 0.54)
  expect 100 < count_at_rest(lagoon) < 320
  expect lagoon.snappers.count(fish => fish.activity is :filing(_)) > 80

  run_until(edit lagoon, 0.9)
  expect lagoon.snappers.all(fish => fish.activity is :hunting(_, _)) and spacing(lagoon) > 2.2

  run_until(edit lagoon, 0.25)
  expect count_at_rest(lagoon) == fish_count and spacing(lagoon) < 1
}

test "what's eaten by night reaches the coral by day, and only where fish rest" {
  var lagoon = Lagoon(1)
  run_until(edit lagoon, 0.999)
  night = copy lagoon.habitat.ledger
  expect night.bellies.sum() > 1400 and night.corals[0] < 9200

  run_until(edit lagoon, 0.47)
  day = lagoon.habitat.ledger
  expect day.bellies.sum() < 300
  for id in 0..5 { expect (day.corals[id] > night.corals[id]) == (id < 3) }
}

test "a school parts round the diver, is alarmed, and closes again afterward" {
  var lagoon = Lagoon(1)
  center = lagoon.schools()[0].center()
  expect lagoon.snappers.count(fish => (fish.at - center).length() < 5) > 10

  put_diver(edit lagoon, center)
  lagoon.run(6)
  expect lagoon.snappers.all(fish => (fish.at - center).length() > 5)
  expect lagoon.society.alarms[0] >= 4 and lagoon.society.alarms.sum() == lagoon.society.alarms[0]

  put_diver(edit lagoon, open_water)
  lagoon.run(3)
  expect lagoon.snappers.count(fish => (fish.at - center).length() < 5) > 10
}

test "the barracuda alarms the school that it visits, and is gone by night" {
  var lagoon = Lagoon(1)
  run_until(edit lagoon, 0.1)
  expect lagoon.society.alarms[1] == 0 and lagoon.barracuda.at.x < -10

  run_until(edit lagoon, 0.46)
  expect lagoon.society.alarms[1] >= 5 and lagoon.society.alarms[2] == 0

  run_until(edit lagoon, 0.7)
  expect not (-10 < lagoon.barracuda.at.x < 210)
}

test "left alone for two months, the three reefs last and no new one grows" {
  set_time_limit(3m)
  var lagoon = Lagoon(each(1, 2))
  lagoon.run(60 * day_seconds)
  ledger = lagoon.habitat.ledger
  expect ledger.corals[..3].all(coral => coral > 5000) and ledger.corals[3..].sum() < 500
  expect ledger.meadow.sum() > 5000
}

// These are the corals that seed 1 had before there was any fondness.
test "a lagoon whose torch is never lit runs as it always has, and no fish is fond of anything" {
  set_time_limit(3m)
  var lagoon = Lagoon(1)
  lagoon.run(60 * day_seconds)
  expect lagoon.habitat.ledger.corals[..5] == [10_372, 7406, 7373, 1, 1]
  expect lagoon.society.minds.all(mind => mind.fondness.all(fondness => fondness == 0))
}

test "a diver who haunts one reef for a month grows new ones, which outlast the visit" {
  set_time_limit(3m)
  var lagoon = Lagoon(each(1, 2))
  put_diver(edit lagoon, lagoon.schools()[0].center())
  lagoon.run(30 * day_seconds)
  put_diver(edit lagoon, open_water)
  lagoon.run(30 * day_seconds)
  expect lagoon.habitat.coral(0) < 4000
  for id in 3..5 {
    expect lagoon.habitat.coral(id) > 2000 and lagoon.society.residents[id] > 30
  }
}

// The proofs cover each call that the lagoon makes. This checks that it makes the right calls.
test "fish move only at dawn to shelters they've been near, and coral grows only under its fish" {
  set_time_limit(3m)
  var lagoon = Lagoon(3), visits = Set<(Int, Int)>(), moves = 0
  put_diver(edit lagoon, lagoon.schools()[0].center())
  for _ in 0..6 * 640 {
    (society, corals) = (copy lagoon.society, copy lagoon.habitat.ledger.corals)
    lagoon.run(0.125)
    for fish in lagoon.snappers {
      home = lagoon.society.home_of(fish.id)
      if home != society.home_of(fish.id) {
        moves += 1
        expect lagoon.calendar.phase() == :dawn and visits.has((fish.id, home))
      }

      for place in lagoon.habitat.shelters {
        reach = place.radius(corals[place.id]) + 6
        if (fish.foot() - place.at).length() < reach { _ = visits.add((fish.id, place.id)) }
      }
    }

    for place in lagoon.habitat.shelters {
      if lagoon.habitat.coral(place.id) <= corals[place.id] { continue }
      expect lagoon.snappers.any(
        fish => fish.activity is :sheltering
          and lagoon.society.home_of(fish.id) == place.id
          and (fish.at - place.at).length() < 40
      )
    }
  }

  expect moves > 40
}

test "each bite and each gift is reported, for the picture to show" {
  var lagoon = Lagoon(1)
  run_until(edit lagoon, 0.63)
  eaten = lagoon.habitat.ledger.bellies.sum()
  run_until(edit lagoon, 0.99)
  expect lagoon.transfers.all(transfer => not transfer.is_gift)
  expect lagoon.transfers.size == lagoon.habitat.ledger.bellies.sum() - eaten

  run_until(edit lagoon, 0.47)
  expect lagoon.transfers.count(transfer => transfer.is_gift and transfer.to.y > transfer.from.y)
    > 1000
}

test "the fish start with no memories" {
  expect Lagoon(1).society.minds.all(mind => mind.memory.all(days => days == 0))
}

test "a fish that swims high bites the patch under it, and not the one behind it in the picture" {
  var lagoon = Lagoon(1)
  (lagoon.snappers[7].at, lagoon.snappers[7].altitude) = (vec2(96, 64), 12)
  (behind, under) = (5 * 40 + 19, 7 * 40 + 19)
  var meadow = copy lagoon.habitat.ledger.meadow
  expect meadow[behind] > 0 and meadow[under] == 24 and lagoon.habitat.ledger.bellies[7] == 2

  for _ in 0..3 { lagoon.bite(7) }
  meadow[under] = 22
  expect lagoon.habitat.ledger.meadow == meadow and lagoon.habitat.ledger.bellies[7] == 4
}

// Gives every fish ample time to pass its two units, and returns what each of the three reefs and
// then the water has gained.
fn digest_all(edit lagoon: Lagoon) -> List<Int> {
  (corals, water) = (copy lagoon.habitat.ledger.corals, lagoon.habitat.ledger.water)
  schools = lagoon.schools()
  for id in 0..fish_count {
    for _ in 0..400 { lagoon.digest(id, schools) }
  }

  ledger = lagoon.habitat.ledger
  List.filled_by(3, id => ledger.corals[id] - corals[id]) + [ledger.water - water]
}

test "a calm school gives its own coral about 85 in 100 of its units" {
  var lagoon = Lagoon(1)
  gains = digest_all(edit lagoon)
  expect gains.sum() == 840
  for id, fish in [170, 133, 117] { expect 78 <= gains[id] * 100 / (2 * fish) <= 92 }
}

test "a frightened fish's units all drift past its coral" {
  var lagoon = Lagoon(1)
  for edit fish in lagoon.snappers { fish.fright = 1 }
  expect digest_all(edit lagoon) == [0, 0, 0, 840]
}

test "a fish that's leaving its school, is on its way in or is over another reef passes nothing" {
  var lagoon = Lagoon(1)
  elsewhere = lagoon.schools()[0].center()
  for edit fish in lagoon.snappers {
    match lagoon.society.home_of(fish.id) {
      0 => fish.activity = :filing(0)
      1 => fish.at = vec2(160, 45)
      else => fish.at = elsewhere
    }
  }

  expect digest_all(edit lagoon) == [0, 0, 0, 0]
}

// Puts a fish 10 units above this point of the seabed, and returns the shelters that it notices.
fn noticed_from(foot: Vec2) -> List<Int> {
  var lagoon = Lagoon(1)
  (lagoon.snappers[7].at, lagoon.snappers[7].altitude) = (foot - vec2(0, 10), 10)
  lagoon.look_about(7)
  List.filled_by(shelter_limit, id => id).filter(id => lagoon.society.minds[7].remembers(id))
}

// Lone Rock is at (104, 95), and Old Thicket at (48, 90). The seabed is seen at a slant, so a fish
// sees farther across the picture than up it.
test "a fish sees a bare rock from 8 units away, and a large reef from 20" {
  expect noticed_from(vec2(111.5, 95)) == [3] and noticed_from(vec2(112.5, 95)) == []
  expect noticed_from(vec2(104, 91)) == [3] and noticed_from(vec2(104, 90)) == []
  expect noticed_from(vec2(68, 90)) == [0] and noticed_from(vec2(69, 90)) == []
}

test "each dawn takes a day from every memory, apart from those of shelters that are in sight" {
  set_time_limit(3m)
  var lagoon = Lagoon(1)
  for _ in 0..17 {
    run_until(edit lagoon, 0.999)
    (minds, day) = (copy lagoon.society.minds, lagoon.calendar.day)
    lagoon.run(0.125)
    expect lagoon.calendar.day == day + 1
    for fish, mind in lagoon.society.minds {
      for place in lagoon.habitat.shelters {
        (left, foot) = (mind.memory[place.id], lagoon.snappers[fish].foot())
        expect left == max(minds[fish].memory[place.id] - 1, 0)
          or (left == 7 and place.is_visible_from(lagoon.habitat.coral(place.id), foot))
      }
    }
  }
}

// Frightens this many of the Cathedral's 133 fish for 100 ticks, and returns the shelters' alarms.
fn alarms_from(frightened: Int, activity: snapper.Activity) -> List<Int> {
  var lagoon = Lagoon(1)
  for edit fish in lagoon.snappers[170..170 + frightened] {
    (fish.fright, fish.activity) = (1, activity)
  }

  schools = lagoon.schools()
  for _ in 0..100 { lagoon.raise_alarms(schools) }
  lagoon.society.alarms.map(alarm => Int(alarm))
}

test "a shelter is disturbed once more than one in 25 of its fish are frightened at rest" {
  alarms = alarms_from(6, :sheltering)
  expect 20 < alarms[1] < 50 and alarms.sum() == alarms[1]
  expect alarms_from(5, :sheltering).sum() == 0
  expect alarms_from(133, :filing(0)).sum() == 0
}

test "every fish eats and passes something within three days" {
  var lagoon = Lagoon(1), eaters = Set<Int>(), givers = Set<Int>()
  for _ in 0..3 * 80 {
    before = copy lagoon.habitat.ledger.bellies
    lagoon.run(1)
    for fish, units in lagoon.habitat.ledger.bellies {
      if units > before[fish] { _ = eaters.add(fish) }
      if units < before[fish] { _ = givers.add(fish) }
    }
  }

  expect eaters.size == 420 and givers.size == 420
}

// A disturbed shelter gains 1.4 of alarm a second, which comes to about 42 in this time.
const long_stay: F32 = 30

test "a diver who stays among three newcomers at a bare rock disturbs it" {
  var lagoon = Lagoon(1)
  gather(edit lagoon, 3, 3)
  put_diver(edit lagoon, lagoon.schools()[3].center())
  lagoon.run(long_stay)
  expect lagoon.snappers[..3].all(fish => fish.is_frightened())
  expect lagoon.society.alarms[3] > 20
}

test "a fish that's frightened on its way in doesn't disturb its shelter" {
  var lagoon = Lagoon(1)
  gather(edit lagoon, 3, 3)
  schools = lagoon.schools()
  away = each(vec2(25, 0), vec2(0, -13))
  for edit fish in lagoon.snappers[..3] { (fish.at, fish.fright) = (schools[3].center() + away, 1) }
  for _ in 0..100 { lagoon.raise_alarms(schools) }
  expect lagoon.society.alarms.sum() == 0
}

type Percent = Int where 0 <= it <= 100
type Doublings = Int where 0 <= it <= 7
type NaturalShelter = Int where 0 <= it < 5

test "a diver who stays anywhere in a school disturbs that shelter, whatever the school's size" (
  shelter: NaturalShelter,
  doublings: Doublings,
  bearing: Percent,
  outward: Percent,
) {
  set_time_limit(3m)
  var lagoon = Lagoon(1)
  gather(edit lagoon, shelter, 2.pow(doublings))

  school = lagoon.schools()[shelter]
  slot = shading.direction(F32(bearing) / 100 * math.tau) * (F32(outward) / 100)
  put_diver(edit lagoon, school.center() + slot * school.size)
  lagoon.run(long_stay)
  expect lagoon.society.alarms[shelter] > 20
}

// The lagoon's clock starts again after 100 days.
test "in the fourth month, fish still eat by night and feed their coral by day" {
  set_time_limit(3m)
  var lagoon = Lagoon(1)
  lagoon.run(102 * day_seconds)
  run_until(edit lagoon, 0.999)
  night = copy lagoon.habitat.ledger
  run_until(edit lagoon, 0.47)
  day = lagoon.habitat.ledger
  expect night.bellies.sum() > 1400 and day.bellies.sum() < 300
  expect day.corals.sum() > night.corals.sum()
}

// Sets the scene for another module's test. Each fish is in or out as the hour says, and a coral
// can only be made smaller than it is in a new lagoon.
pub fn stage(take minds: List<Mind>, corals: [Int], alarms: [Int], hour: F32) -> Lagoon {
  var lagoon = Lagoon(1)
  (lagoon.society, lagoon.calendar.hour) = (Society(minds), hour)
  for id, coral in corals {
    while lagoon.habitat.coral(id) > coral { _ = lagoon.habitat.ledger.pass(:coral(id), :water) }
  }

  for id, alarm in alarms {
    for _ in 0..alarm { lagoon.society.disturb(id) }
  }

  for edit fish in lagoon.snappers {
    if not routine.is_time_to_shelter(fish, hour) { fish.activity = :filing(0) }
  }

  lagoon
}

// This fish alone hunts beside the hung torch, and swims as it likes for ten seconds. No other fish
// moves or looks about, and no coral grows.
pub fn let_visit(edit lagoon: Lagoon, id: FishId) {
  while lagoon.calendar.phase() != :night {
    _ = lagoon.calendar.advance(1)
    lagoon.follow_routine(id, 1)
  }

  place = copy (lagoon.torch_host() else panic("the torch is hanging"))
  edit fish = lagoon.snappers[id]
  (fish.at, fish.activity) = (place.at + vec2(15, -3), :hunting(place.at, 100))
  (lure, is_shining) = (lagoon.lure(), lagoon.is_torch_shining())
  school = lagoon.schools()[lagoon.society.home_of(id)]
  for _ in 0..40 {
    edit body = lagoon.snappers[id]
    heed_torch(edit body, if is_shining { some(lure) } else { none }, 0.25, edit lagoon.rng)
    for _ in 0..2 { body.swim(routine.goal_of(body, school, lure, 0), [], 0.125) }
    lagoon.look_about(id)
  }
}

// Lets time pass for this fish alone until it next comes in. No other fish moves, no coral grows
// and no shelter is seen or disturbed.
pub fn let_choose(edit lagoon: Lagoon, id: FishId) {
  loop {
    was_out = lagoon.snappers[id].activity is not :sheltering
    if lagoon.calendar.advance(1) { lagoon.society.pass_day() }
    lagoon.follow_routine(id, 1)
    if was_out and lagoon.snappers[id].activity is :sheltering { return }
  }
}
