// Generated dives, with the rules that no proof reaches checked from outside after every frame.
import ./life/calendar { day_seconds }
import ./life/staging {
  build_at, build_lit_cairn_and_leave, cairn_sites, empty_cairn, far_left_site, far_right_site,
  left_site, middle_site, open_water, over_far_rock, over_lone_rock, put_diver,
}
import ./rules/nutrients { contents }

// A browser's frames, from the fastest that's common to the longest that the page passes on.
table FrameRate | seconds: F32 {
  smooth        | 0.016
  uneven        | 0.07
  slowest       | 0.25
}

// A point in the lagoon, or a little beyond its right edge or its foot.
data Spot { x: u8, twice_y: u8 }

fn Spot.of(at: Vec2) -> Spot {
  Spot { x: u8(at.x.to_int_clamped()), twice_y: u8((at.y * 2).to_int_clamped()) }
}

fn Spot.place(self) -> Vec2 { vec2(F32(@x), F32(@twice_y) / 2) }

type Deed =
  | hover_in_school(u8)
  | swim_to(Spot)
  | switch_torch
  | hang_or_take
  | build_cairn
  | take_back_cairn

// The viewer does something, and then watches 120 frames go by.
data Spell { deed: Deed, pace: Pace, frames: FrameRate }
type Spells = List<Spell> where it.size <= 8

// `last_near` has the last day on which each fish may have been within sight of each shelter, and
// `last_fonder` the last on which it grew fonder of it.
data Watcher {
  last_near: Map<(Int, Int), Int> = Map(),
  last_fonder: Map<(Int, Int), Int> = Map(),
  moves: Int = 0,
}

// Returns how many times a fish changed shelters.
fn watch(edit dive: Dive, spells: [Spell]) -> Int {
  var watcher = Watcher {}, controls = Controls {}
  for spell in spells {
    match spell.deed {
      :hover_in_school(k) => {
        schools = dive.lagoon.schools()
        dive.lagoon.diver.head_for(schools[Int(k) % schools.size].center())
      }
      :swim_to(spot) => dive.lagoon.diver.head_for(spot.place())
      :switch_torch => controls.is_torch_on = not controls.is_torch_on
      :hang_or_take => _ = dive.hang_or_take_torch(edit controls)
      :build_cairn => _ = dive.build_cairn()
      :take_back_cairn => watcher.check_taking_back(edit dive)
    }

    for _ in 0..120 {
      before = copy dive.lagoon
      dive.advance(Controls { ..controls, pace: spell.pace }, spell.frames.seconds)
      seconds = spell.frames.seconds * spell.pace.rate
      watcher.check_moves(before, dive.lagoon, seconds)
      watcher.check_fondness(before, dive.lagoon)
      check_corals(before, dive.lagoon)
      _ = dive.chronicle.observe(dive.lagoon)
    }
  }

  watcher.moves
}

// No fish moves, and a sight of the cairn that's gone won't count for the next one.
fn Watcher.check_taking_back(edit self, edit dive: Dive) {
  before = copy dive.lagoon
  last = before.habitat.shelters.size - 1
  can_go = last >= 5 and not before.society.minds.any(mind => mind.home == last)
  expect dive.take_back_cairn().starts_with("You've taken back") == can_go

  standing = if can_go { last } else { last + 1 }
  expect dive.lagoon.habitat.shelters == before.habitat.shelters[..standing]
  expect dive.lagoon.society.residents == before.society.residents
  @last_near.retain((key, _) => key.1 < standing)
  @last_fonder.retain((key, _) => key.1 < standing)
}

// A fish covers less than this in a second, even in a fright.
const top_speed: F32 = 40

fn Watcher.check_moves(edit self, before: Lagoon, after: Lagoon, seconds: F32) {
  (today, phase) = (after.calendar.day, after.calendar.phase())
  for fish in after.snappers {
    for place in after.habitat.shelters {
      reach = place.radius(after.habitat.coral(place.id)) + 5 + top_speed * seconds
      if (fish.foot() - place.at).length() < reach { @last_near[(fish.id, place.id)] = today }
    }

    // Every fish comes in at dawn, and so chooses then and only then.
    is_in = fish.activity is :sheltering
    was_in = before.snappers[fish.id].activity is :sheltering
    expect is_in or phase != :day
    expect not is_in or phase != :night
    if is_in and not was_in { expect phase == :dawn or before.calendar.phase() == :dawn }

    home = after.society.home_of(fish.id)
    if home == before.society.home_of(fish.id) { continue }
    @moves += 1
    expect is_in and not was_in
    expect @last_near.get((fish.id, home)) is some(day) and today - day < 7
  }
}

// A frame that holds a dawn may begin with the last of the night.
fn Watcher.check_fondness(edit self, before: Lagoon, after: Lagoon) {
  (night, dawns) = (before.calendar.day, after.calendar.day - before.calendar.day)
  for fish, mind in after.society.minds {
    for id, fondness in mind.fondness {
      was = before.society.minds[fish].fondness[id]
      if fondness == max(was - 10 * dawns, 0) { continue }
      expect fondness == min(was + 30, 70) - 10 * dawns and mind.remembers(id)
      expect after.diver.is_torch_on and max(before.calendar.hour, after.calendar.hour) > 0.57
      expect after.torch_hung_on is none or after.torch_hung_on == id
      expect @last_near.get((fish, id)) == after.calendar.day
      expect @last_fonder.get((fish, id)) != night
      @last_fonder[(fish, id)] = night
    }
  }
}

// No coral gains more than its own fish have lost. A long frame can hold both a bite and a gift,
// which leave a belly as it was.
fn check_corals(before: Lagoon, after: Lagoon) {
  (was, now) = (before.habitat.ledger, after.habitat.ledger)
  var given = [after.transfers.count(transfer => not transfer.is_gift); 9]
  for fish, mind in after.society.minds {
    given[mind.home] += max(was.bellies[fish] - now.bellies[fish], 0)
  }

  for id, units in given { expect now.corals[id] - was.corals[id] <= units }
}

test "whatever the diver does, fish choose at dawn among shelters they were near that week" (
  seed: u8,
  spells: Spells,
) {
  set_time_limit(3m)
  var dive = Dive(seed)
  _ = watch(edit dive, spells)
}

test "the same holds while a diver drives fish from reef to reef, with all four cairns built" {
  set_time_limit(3m)
  var spells = List<Spell>()
  for site in cairn_sites {
    spells.push(Spell { deed: :swim_to(Spot.of(site)), pace: :paused, frames: :slowest })
    spells.push(Spell { deed: :build_cairn, pace: :paused, frames: :smooth })
  }

  for school in [u8(0), 1, 2] {
    spells.push(Spell { deed: :hover_in_school(school), pace: :months, frames: :slowest })
    spells.push(Spell { deed: :switch_torch, pace: :quick, frames: :slowest })
  }

  var dive = Dive(1)
  expect watch(edit dive, spells) > 200 and dive.lagoon.habitat.cairns_left() == 0
}

test "the same holds while the torch is hung, carried to another rock and hung again" {
  set_time_limit(3m)
  var spells = List<Spell>()
  for from in [over_lone_rock, over_far_rock] {
    spells.push(Spell { deed: :swim_to(Spot.of(from)), pace: :natural, frames: :slowest })
    spells.push(Spell { deed: :hang_or_take, pace: :months, frames: :slowest })
    spells.push(Spell { deed: :hang_or_take, pace: :quick, frames: :uneven })
  }

  var dive = Dive(1)
  expect watch(edit dive, spells) > 10
  expect dive.lagoon.society.minds.any(mind => mind.fondness[4] > 30)
}

test "the same holds while a cairn is settled, emptied, taken back and built elsewhere" {
  set_time_limit(3m)
  var spells = List<Spell>()
  for (deed, pace) in [
    (Deed.swim_to(Spot.of(middle_site)), Pace.paused),
    (:build_cairn, :paused),
    (:hang_or_take, :paused),
    (:swim_to(Spot.of(open_water)), :months),
    (:take_back_cairn, :paused),
    (:hover_in_school(5), :months),
    (:take_back_cairn, :natural),
    (:swim_to(Spot.of(far_right_site)), :natural),
    (:build_cairn, :months),
  ] {
    spells.push(Spell { deed, pace, frames: :slowest })
  }

  var dive = Dive(1)
  expect watch(edit dive, spells) > 20
  expect dive.lagoon.habitat.shelters[5..].map(cairn => cairn.at.x.round()) == [175]
}

test "while time is paused no store changes, even with a young coral on a cairn" {
  set_time_limit(3m)
  var dive = Dive(1)
  _ = build_at(edit dive.lagoon, far_left_site)
  put_diver(edit dive.lagoon, dive.lagoon.schools()[0].center())
  while dive.lagoon.habitat.coral(5) < 320 and dive.lagoon.calendar.day <= 5 {
    dive.advance(Controls {}, 0.25)
  }

  expect dive.lagoon.calendar.day == 5
  before = contents(dive.lagoon.habitat.ledger)
  for _ in 0..100 { dive.advance(Controls { pace: :paused }, 0.25) }
  expect contents(dive.lagoon.habitat.ledger) == before
}

test "the diver is in the picture on a screen that's 32 by 9" {
  var dive = Dive(1)
  dive.camera.aspect = 32.0 / 9
  for _ in 0..20 { dive.advance(Controls { pace: :paused }, 0.25) }
  expect dive.camera.from_window(vec2(0, 0)).y < dive.lagoon.diver.at.y
}

// A window's width, in tenths of its height.
type Shape = Int where 3 <= it <= 50

// The viewer reshapes the window and picks a view, and the diver swims for five seconds.
data Leg { shape: Shape, is_close: Bool, x: u8, y: u8 }

test "the diver is always in the picture, with water on every side to press on" (legs: List<Leg>) {
  var dive = Dive(1)
  for leg in legs {
    dive.camera.aspect = F32(leg.shape) / 10
    dive.lagoon.diver.head_for(vec2(F32(leg.x), F32(leg.y) / 2))
    for _ in 0..100 {
      dive.advance(Controls { is_close: leg.is_close, pace: :paused }, 0.05)
      (view, at) = (dive.camera.view(), dive.lagoon.diver.at)
      clear = (at - view.top_left).min(view.top_left + view.size - at)
      expect clear.x > 2 and clear.y > 2
    }
  }
}

test "the torch is hung and taken only beside its shelter, and no store or mind changes" {
  var dive = Dive(1), controls = Controls { pace: :paused }
  before = copy dive.lagoon
  put_diver(edit dive.lagoon, middle_site)
  expect dive.hang_or_take_torch(edit controls) == "Swim nearer to a shelter to hang your torch."
  expect not controls.is_torch_on and dive.lagoon.torch_hung_on is none

  _ = dive.build_cairn()
  expect dive.hang_or_take_torch(edit controls) == "Your torch is hanging on Diver's Cairn."
  expect controls.is_torch_on

  // Neither a refusal nor taking it touches the switch.
  is_on = each(true, false)
  controls.is_torch_on = is_on
  put_diver(edit dive.lagoon, vec2(160, 80))
  dive.advance(controls, 0.25)
  expect dive.hang_or_take_torch(edit controls)
    == "Your torch is on Diver's Cairn. Swim back for it."
  expect dive.lagoon.torch_hung_on == 5

  put_diver(edit dive.lagoon, middle_site)
  expect dive.hang_or_take_torch(edit controls) == "You have your torch again."
  expect dive.lagoon.torch_hung_on is none and controls.is_torch_on == is_on
  expect contents(dive.lagoon.habitat.ledger) == contents(before.habitat.ledger)
  expect dive.lagoon.society.minds == before.society.minds
}

test "the torch can be hung from on a rock or where a cairn would be refused, and nowhere else" {
  var dive = Dive(1), controls = Controls {}
  for x in 5..=195 by 5 {
    for y in 9..=105 by 4 {
      put_diver(edit dive.lagoon, vec2(F32(x), F32(y)))
      var builder = copy dive
      is_refused = builder.build_cairn().starts_with("That's too near")
      is_on_rock =
        dive.lagoon.habitat.shelters.any(rock => (rock.at - dive.lagoon.diver.at).length() <= 8)
      expect dive.hang_or_take_torch(edit controls).starts_with("Your torch is hanging")
        == (is_on_rock or is_refused)
      if is_on_rock or is_refused { expect dive.lagoon.take_torch() }
    }
  }
}

test "of two shelters the torch is hung on the nearer, and it can be taken from beside the other" {
  var dive = Dive(1), controls = Controls {}
  put_diver(edit dive.lagoon, vec2(86, 83))
  expect dive.build_cairn().starts_with("That's too near Old Thicket.")
  expect dive.hang_or_take_torch(edit controls) == "Your torch is hanging on Lone Rock."
  expect dive.lagoon.take_torch()

  put_diver(edit dive.lagoon, vec2(60, 83))
  expect dive.hang_or_take_torch(edit controls) == "Your torch is hanging on Old Thicket."
  put_diver(edit dive.lagoon, vec2(86, 83))
  expect dive.hang_or_take_torch(edit controls) == "You have your torch again."
}

test "the torch can be hung on the last cairn, when no stones are left" {
  var dive = Dive(1), controls = Controls {}
  for site in cairn_sites { _ = build_at(edit dive.lagoon, site) }
  expect dive.hang_or_take_torch(edit controls) == "Your torch is hanging on Last Cairn."
}

// Returns what the dive says to H.
fn use_torch_at(edit dive: Dive, at: Vec2) -> Text {
  var controls = Controls { pace: :paused }
  put_diver(edit dive.lagoon, at)
  dive.hang_or_take_torch(edit controls)
}

fn dive_with_cairn(site: Vec2) -> Dive {
  var dive = Dive(1)
  put_diver(edit dive.lagoon, site)
  expect dive.build_cairn().starts_with("You've built Diver's Cairn.")
  dive
}

test "the torch is hung on Far Rock from on it or above it, and not from just off it" {
  for (x, y, answer) in [
    (62, 53, "Your torch is hanging on Far Rock."),
    (62, 60, "Your torch is hanging on Far Rock."),
    (62, 61, "Your torch is hanging on Far Rock."),
    (69, 53, "Your torch is hanging on Far Rock."),
    (70, 53, "Your torch is hanging on Far Rock."),
    (62, 42, "Your torch is hanging on Far Rock."),
    (71, 53, "Swim nearer to a shelter to hang your torch."),
    (62, 62, "Your torch is hanging on Old Thicket."),
  ] {
    var dive = Dive(1)
    expect use_torch_at(edit dive, vec2(F32(x), F32(y))) == answer
  }
}

test "the torch is taken back from on Far Rock, and not from just off it" {
  var dive = Dive(1)
  _ = use_torch_at(edit dive, over_far_rock)
  expect use_torch_at(edit dive, vec2(71, 53)) == "Your torch is on Far Rock. Swim back for it."
  expect use_torch_at(edit dive, vec2(62, 53)) == "You have your torch again."
}

test "the torch is hung on a cairn and taken back from on it" {
  (site, on_it) =
    each((left_site, vec2(38, 62)), (far_left_site, vec2(16, 58)), (far_right_site, vec2(175, 58)))
  var dive = dive_with_cairn(site)
  expect use_torch_at(edit dive, on_it) == "Your torch is hanging on Diver's Cairn."
  expect use_torch_at(edit dive, on_it) == "You have your torch again."
}

test "on two rocks, the torch is hung on the nearer or else the older, and is taken from either" {
  (y, name) = each((53, "Far Rock"), (58, "Far Rock"), (58.5, "Far Rock"), (60, "Diver's Cairn"))
  var dive = dive_with_cairn(vec2(62, 53))
  expect dive.lagoon.habitat.shelters[5].at == vec2(62, 64)
  expect use_torch_at(edit dive, vec2(62, F32(y))) == "Your torch is hanging on {name}."
  expect use_torch_at(edit dive, vec2(62, 60)) == "You have your torch again."
}

test "wherever the cairns stand, a diver on a rock is told that the torch hangs on the nearest" (
  sites: [(u8, u8); 4],
) {
  var dive = Dive(1)
  for (x, y) in sites {
    put_diver(edit dive.lagoon, vec2(F32(x), F32(y) / 2))
    _ = dive.build_cairn()
  }

  rocks = copy dive.lagoon.habitat.shelters
  for rock in rocks {
    for offset in [vec2(0, 0), vec2(7.9, 0), vec2(-7.9, 0), vec2(0, 7.9), vec2(0, -7.9)] {
      at = rock.at + offset
      nearest = rocks.sorted_by(other => (other.at - at).length())[0]
      expect use_torch_at(edit dive, at) == "Your torch is hanging on {nearest.name}."
      expect use_torch_at(edit dive, at) == "You have your torch again."
    }
  }
}

test "a cairn that's home to fish isn't taken back, and the diver is told why" {
  var dive = Dive(1)
  _ = build_lit_cairn_and_leave(edit dive.lagoon, middle_site)
  dive.lagoon.run(10 * day_seconds)
  fish = dive.lagoon.society.minds.count(mind => mind.home == 5)
  expect fish > 1
  expect dive.take_back_cairn()
    == "You can't take back Diver's Cairn while it's home to {fish} fish."
  expect dive.lagoon.torch_hung_on == 5
}

fn news_of_days(edit dive: Dive, days: Int) -> List<Text> {
  var told = List<Text>()
  for _ in 0..days * 4 {
    dive.lagoon.run(day_seconds / 4)
    told.append(dive.chronicle.observe(dive.lagoon).map(news => news.text))
  }

  told
}

test "a cairn that's taken back on the dawn when its fish leave has no news, and the next starts afresh" {
  set_time_limit(3m)
  var dive = Dive(1)
  _ = build_lit_cairn_and_leave(edit dive.lagoon, middle_site)
  expect news_of_days(edit dive, 15).has("Diver's Cairn has its first coral.")

  // The chronicle last saw them all at the cairn.
  empty_cairn(edit dive.lagoon, 5)
  expect dive.lagoon.calendar.phase() == :dawn
  expect dive.take_back_cairn() == "You've taken back Diver's Cairn."
  expect dive.chronicle.mornings.all(morning => morning.residents[5] == 0)
  expect not news_of_days(edit dive, 1).any(text => text.contains("Cairn"))

  _ = build_lit_cairn_and_leave(edit dive.lagoon, middle_site)
  expect news_of_days(edit dive, 15).has("Diver's Cairn has its first coral.")
}

test "a press that's refused because fish live at the cairn doesn't silence the next" {
  var dive = Dive(1)
  _ = build_lit_cairn_and_leave(edit dive.lagoon, middle_site)
  dive.lagoon.run(10 * day_seconds)
  (cairn, fish) = (dive.lagoon.habitat.shelters[5], dive.lagoon.society.residents[5])
  for time in [0.0, 100.0] {
    expect dive.take_back_named_cairn(Press { cairn, began: time, ended: time })
      == "You can't take back Diver's Cairn while it's home to {fish} fish."
  }
}

// The button's name is brought up to date only by `report`, so it can be far behind.
type Touch = build(Site) | key_u | report | button(after: Pause, held: Pause)
type Site = Int where 0 <= it <= 3

table Pause | milliseconds: F64 {
  instant   | 0
  short     | 250
  nearly    | 499
  half      | 500
}

test "the button takes just the cairn that it names, and not within half a second of its last" (
  touches: List<Touch>,
) {
  var dive = Dive(1), named: Shelter? = none, now = 0.0, quiet_until = 0.0
  for touch in [Touch.build(0), :build(1), :build(2), :report] + touches {
    before = copy dive.lagoon.habitat.shelters
    match touch {
      :build(site) => {
        put_diver(edit dive.lagoon, cairn_sites[site])
        _ = dive.build_cairn()
      }
      :key_u => {
        _ = dive.take_back_cairn()
        expect dive.lagoon.habitat.shelters == before[..max(before.size - 1, 5)]
      }
      :report => named = dive.lagoon.habitat.newest_cairn()
      :button(after, held) => {
        cairn = named else continue
        began = now + after.milliseconds
        now = began + held.milliseconds
        answer = dive.take_back_named_cairn(Press { cairn, began, ended: now })
        if began >= quiet_until and before.last() == cairn {
          expect answer == "You've taken back {cairn.name}."
          expect dive.lagoon.habitat.shelters == before[..before.size - 1]
          quiet_until = now + 500.0
        } else {
          expect answer is none and dive.lagoon.habitat.shelters == before
        }
      }
    }
  }
}
