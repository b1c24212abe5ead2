import shading { Vec2, vec2 }
import ./calendar { day_seconds }

// Runs on to the next time that the day reaches this hour.
pub fn run_until(edit lagoon: Lagoon, hour: F32) {
  lagoon.run(shading.fract(hour - lagoon.calendar.hour) * day_seconds)
}

fn count_at_rest(lagoon: Lagoon) -> Int {
  schools = lagoon.schools()
  lagoon.snappers.count(fish => schools[lagoon.society.home_of(fish.id)].holds(fish))
}

// How far each fish is from the next, on average.
fn spacing(lagoon: Lagoon) -> F32 {
  var sum: F32 = 0
  for fish in lagoon.snappers {
    others = lagoon.snappers.filter(other => other.id != fish.id)
    sum += others.map(other => (other.at - fish.at).length()).min() else 0
  }

  sum / F32(fish_count)
}

test "the fish pack by day, file out at dusk, scatter by night and regroup in the morning" {
  var lagoon = Lagoon(1)
  expect count_at_rest(lagoon) == fish_count and spacing(lagoon) < 1

  run_until(edit lagoon, 0.54)
  expect 100 < count_at_rest(lagoon) < 320
  expect lagoon.snappers.count(fish => fish.activity is :filing(_)) > 80

  run_until(edit lagoon, 0.9)
  expect lagoon.snappers.all(fish => fish.activity is :hunting(_, _)) and spacing(lagoon) > 2.2

  run_until(edit lagoon, 0.25)
  expect count_at_rest(lagoon) == fish_count and spacing(lagoon) < 1
}

test "what's eaten by night reaches the coral by day, and only where fish rest" {
  var lagoon = Lagoon(1)
  run_until(edit lagoon, 0.999)
  night = copy lagoon.habitat.ledger
  expect night.bellies.sum() > 1400 and night.corals[0] < 8200

  run_until(edit lagoon, 0.47)
  day = lagoon.habitat.ledger
  expect day.bellies.sum() < 300
  for id in 0..5 { expect (day.corals[id] > night.corals[id]) == (id < 3) }
}

fn put_diver(edit lagoon: Lagoon, at: Vec2) { lagoon.diver = Diver { at, target: at } }

test "a school parts round the diver, is alarmed, and closes again afterward" {
  var lagoon = Lagoon(1)
  center = lagoon.schools()[0].center()
  expect lagoon.snappers.count(fish => (fish.at - center).length() < 5) > 10

  put_diver(edit lagoon, center)
  lagoon.run(6)
  expect lagoon.snappers.all(fish => (fish.at - center).length() > 5)
  expect lagoon.society.alarms[0] >= 4 and lagoon.society.alarms.sum() == lagoon.society.alarms[0]

  put_diver(edit lagoon, vec2(100, 15))
  lagoon.run(3)
  expect lagoon.snappers.count(fish => (fish.at - center).length() < 5) > 10
}

fn count_following(lagoon: Lagoon) -> Int {
  lagoon.snappers.count(fish => fish.activity is :following)
}

fn count_who_know(lagoon: Lagoon, shelter: ShelterId) -> Int {
  lagoon.society.minds.count(mind => mind.remembers(shelter))
}

// The diver swims on until the torchlight falls on this place, coming from the right.
fn carry_light_to(edit lagoon: Lagoon, at: Vec2, seconds: Int) {
  lagoon.diver.head_for(at + vec2(19, -9))
  for _ in 0..seconds * 10 {
    lagoon.diver.swim(0.1)
    lagoon.run(0.1)
  }
}

fn lead_to_far_rock(is_torch_on: Bool) -> Lagoon {
  var lagoon = Lagoon(1)
  put_diver(edit lagoon, vec2(130, 72))
  lagoon.diver.is_torch_on = is_torch_on
  run_until(edit lagoon, 0.68)
  carry_light_to(edit lagoon, vec2(90, 75), 8)
  carry_light_to(edit lagoon, lagoon.habitat.shelters[4].at, 10)
  lagoon
}

test "hunters follow the torch to a rock that they wouldn't have seen, and leave when it goes out" {
  var lit = lead_to_far_rock(true)
  dark = lead_to_far_rock(false)
  expect count_following(lit) > 50 and count_following(dark) == 0
  expect count_who_know(lit, 4) > count_who_know(dark, 4) + 40

  lit.diver.is_torch_on = false
  lit.run(1)
  expect count_following(lit) == 0
}
