// Generated dives, with the rules that no proof reaches checked from outside after every frame. The
// Watcher has its own copy of each rule and number, so that one slip can't change both.
import shading { Vec2, vec2 }
import ./dive { Controls, Dive, Pace }
import ./life/lagoon { Lagoon }
import ./life/staging {
  cairn_sites, far_right_site, middle_site, open_water, over_far_rock, over_lone_rock,
}

// A browser's frames, from the fastest that's common to the longest that the page passes on.
table FrameRate | seconds: F32 {
  smooth        | 0.016
  uneven        | 0.07
  slowest       | 0.25
}

// A point in the lagoon, or a little beyond its right edge or its foot.
data Spot { x: u8, twice_y: u8 }

fn Spot.of(at: Vec2) -> Spot {
  Spot { x: u8(at.x.to_int_clamped()), twice_y: u8((at.y * 2).to_int_clamped()) }
}

fn Spot.place(self) -> Vec2 { vec2(F32(@x), F32(@twice_y) / 2) }

type Deed =
  | hover_in_school(u8)
  | swim_to(Spot)
  | switch_torch
  | hang_or_take
  | build_cairn
  | take_back_cairn

// The viewer does something, and then watches 120 frames go by.
data Spell { deed: Deed, pace: Pace, frames: FrameRate }
type Spells = List<Spell> where it.size <= 8

// `last_near` has the last day on which each fish may have been within sight of each shelter, and
// `last_fonder` the last on which it grew fonder of it.
data Watcher {
  last_near: Map<(Int, Int), Int> = Map(),
  last_fonder: Map<(Int, Int), Int> = Map(),
  moves: Int = 0,
}

// Returns how many times a fish changed shelters.
fn watch(edit dive: Dive, spells: [Spell]) -> Int {
  var watcher = Watcher {}, controls = Controls {}
  for spell in spells {
    match spell.deed {
      :hover_in_school(k) => {
        schools = dive.lagoon.schools()
        dive.lagoon.diver.head_for(schools[Int(k) % schools.size].center())
      }
      :swim_to(spot) => dive.lagoon.diver.head_for(spot.place())
      :switch_torch => controls.is_torch_on = not controls.is_torch_on
      :hang_or_take => _ = dive.hang_or_take_torch(edit controls)
      :build_cairn => _ = dive.build_cairn()
      :take_back_cairn => watcher.check_taking_back(edit dive)
    }

    for _ in 0..120 {
      before = copy dive.lagoon
      dive.advance(Controls { ..controls, pace: spell.pace }, spell.frames.seconds)
      seconds = spell.frames.seconds * spell.pace.rate
      watcher.check_moves(before, dive.lagoon, seconds)
      watcher.check_fondness(before, dive.lagoon)
      check_corals(before, dive.lagoon)
      _ = dive.chronicle.observe(dive.lagoon)
    }
  }

  watcher.moves
}

// No fish moves, and a sight of the cairn that's gone won't count for the next one.
fn Watcher.check_taking_back(edit self, edit dive: Dive) {
  before = copy dive.lagoon
  last = before.habitat.shelters.size - 1
  can_go = last >= 5 and not before.society.minds.any(mind => mind.home == last)
  expect dive.take_back_cairn().starts_with("You've taken back") == can_go

  standing = if can_go { last } else { last + 1 }
  expect dive.lagoon.habitat.shelters == before.habitat.shelters[..standing]
  expect dive.lagoon.society.residents == before.society.residents
  @last_near.retain((key, _) => key.1 < standing)
  @last_fonder.retain((key, _) => key.1 < standing)
}

// A fish covers less than this in a second, even in a fright.
const top_speed: F32 = 40

fn Watcher.check_moves(edit self, before: Lagoon, after: Lagoon, seconds: F32) {
  (today, phase) = (after.calendar.day, after.calendar.phase())
  for fish in after.snappers {
    for place in after.habitat.shelters {
      reach = place.radius(after.habitat.coral(place.id)) + 5 + top_speed * seconds
      if (fish.foot() - place.at).length() < reach { @last_near[(fish.id, place.id)] = today }
    }

    // Every fish comes in at dawn, and so chooses then and only then.
    is_in = fish.activity is :sheltering
    was_in = before.snappers[fish.id].activity is :sheltering
    expect is_in or phase != :day
    expect not is_in or phase != :night
    if is_in and not was_in { expect phase == :dawn or before.calendar.phase() == :dawn }

    home = after.society.home_of(fish.id)
    if home == before.society.home_of(fish.id) { continue }
    @moves += 1
    expect is_in and not was_in
    expect @last_near.get((fish.id, home)) is some(day) and today - day < 7
  }
}

// A frame that holds a dawn may begin with the last of the night.
fn Watcher.check_fondness(edit self, before: Lagoon, after: Lagoon) {
  (night, dawns) = (before.calendar.day, after.calendar.day - before.calendar.day)
  for fish, mind in after.society.minds {
    for id, fondness in mind.fondness {
      was = before.society.minds[fish].fondness[id]
      if fondness == max(was - 10 * dawns, 0) { continue }
      expect fondness == min(was + 30, 70) - 10 * dawns and mind.remembers(id)
      expect after.diver.is_torch_on and max(before.calendar.hour, after.calendar.hour) > 0.57
      expect after.torch_hung_on is none or after.torch_hung_on == id
      expect @last_near.get((fish, id)) == after.calendar.day
      expect @last_fonder.get((fish, id)) != night
      @last_fonder[(fish, id)] = night
    }
  }
}

// No coral gains more than its own fish have lost. A long frame can hold both a bite and a gift,
// which leave a belly as it was.
fn check_corals(before: Lagoon, after: Lagoon) {
  (was, now) = (before.habitat.ledger, after.habitat.ledger)
  var given = [after.transfers.count(transfer => not transfer.is_gift); 9]
  for fish, mind in after.society.minds {
    given[mind.home] += max(was.bellies[fish] - now.bellies[fish], 0)
  }

  for id, units in given { expect now.corals[id] - was.corals[id] <= units }
}

test "whatever the diver does, fish choose at dawn among shelters they were near that week" (
  seed: u8,
  spells: Spells,
) {
  set_time_limit(3m)
  var dive = Dive(seed)
  _ = watch(edit dive, spells)
}

test "the same holds while a diver drives fish from reef to reef, with all four cairns built" {
  set_time_limit(3m)
  var spells = List<Spell>()
  for site in cairn_sites {
    spells.push(Spell { deed: :swim_to(Spot.of(site)), pace: :paused, frames: :slowest })
    spells.push(Spell { deed: :build_cairn, pace: :paused, frames: :smooth })
  }

  for school in [u8(0), 1, 2] {
    spells.push(Spell { deed: :hover_in_school(school), pace: :months, frames: :slowest })
    spells.push(Spell { deed: :switch_torch, pace: :quick, frames: :slowest })
  }

  var dive = Dive(1)
  expect watch(edit dive, spells) > 200 and dive.lagoon.habitat.cairns_left() == 0
}

test "the same holds while the torch is hung, carried to another rock and hung again" {
  set_time_limit(3m)
  var spells = List<Spell>()
  for from in [over_lone_rock, over_far_rock] {
    spells.push(Spell { deed: :swim_to(Spot.of(from)), pace: :natural, frames: :slowest })
    spells.push(Spell { deed: :hang_or_take, pace: :months, frames: :slowest })
    spells.push(Spell { deed: :hang_or_take, pace: :quick, frames: :uneven })
  }

  var dive = Dive(1)
  expect watch(edit dive, spells) > 10
  expect dive.lagoon.society.minds.any(mind => mind.fondness[4] > 30)
}

test "the same holds while a cairn is settled, emptied, taken back and built elsewhere" {
  set_time_limit(3m)
  var spells = List<Spell>()
  for (deed, pace) in [
    (Deed.swim_to(Spot.of(middle_site)), Pace.paused),
    (:build_cairn, :paused),
    (:hang_or_take, :paused),
    (:swim_to(Spot.of(open_water)), :months),
    (:take_back_cairn, :paused),
    (:hover_in_school(5), :months),
    (:take_back_cairn, :natural),
    (:swim_to(Spot.of(far_right_site)), :natural),
    (:build_cairn, :months),
  ] {
    spells.push(Spell { deed, pace, frames: :slowest })
  }

  var dive = Dive(1)
  expect watch(edit dive, spells) > 20
  expect dive.lagoon.habitat.shelters[5..].map(cairn => cairn.at.x.round()) == [175]
}
