// The dive without the page: the pace and the camera, the answers to H, and taking back a cairn.
// Whole generated dives are in watcher.tests.
import ./life/calendar { day_seconds }
import ./life/staging {
  build_at, build_lit_cairn_and_leave, cairn_sites, empty_cairn, far_left_site, far_right_site,
  left_site, middle_site, over_far_rock, put_diver,
}
import ./rules/nutrients { contents }

// The pace and the camera.

test "while time is paused no store changes, even with a young coral on a cairn" {
  set_time_limit(3m)
  var dive = Dive(1)
  _ = build_at(edit dive.lagoon, far_left_site)
  put_diver(edit dive.lagoon, dive.lagoon.schools()[0].center())
  while dive.lagoon.habitat.coral(5) < 320 and dive.lagoon.calendar.day <= 5 {
    dive.advance(Controls {}, 0.25)
  }

  expect dive.lagoon.calendar.day == 5
  before = contents(dive.lagoon.habitat.ledger)
  for _ in 0..100 { dive.advance(Controls { pace: :paused }, 0.25) }
  expect contents(dive.lagoon.habitat.ledger) == before
}

test "the diver is in the picture on a screen that's 32 by 9" {
  var dive = Dive(1)
  dive.camera.aspect = 32.0 / 9
  for _ in 0..20 { dive.advance(Controls { pace: :paused }, 0.25) }
  expect dive.camera.from_window(vec2(0, 0)).y < dive.lagoon.diver.at.y
}

// A window's width, in tenths of its height.
type Shape = Int where 3 <= it <= 50

// The viewer reshapes the window and picks a view, and the diver swims for five seconds.
data Leg { shape: Shape, is_close: Bool, x: u8, y: u8 }

test "the diver is always in the picture, with water on every side to press on" (legs: List<Leg>) {
  var dive = Dive(1)
  for leg in legs {
    dive.camera.aspect = F32(leg.shape) / 10
    dive.lagoon.diver.head_for(vec2(F32(leg.x), F32(leg.y) / 2))
    for _ in 0..100 {
      dive.advance(Controls { is_close: leg.is_close, pace: :paused }, 0.05)
      (view, at) = (dive.camera.view(), dive.lagoon.diver.at)
      clear = (at - view.top_left).min(view.top_left + view.size - at)
      expect clear.x > 2 and clear.y > 2
    }
  }
}

// What H does and says.

// Returns what the dive says to H.
fn use_torch_at(edit dive: Dive, at: Vec2) -> Text {
  var controls = Controls { pace: :paused }
  put_diver(edit dive.lagoon, at)
  dive.hang_or_take_torch(edit controls)
}

fn dive_with_cairn(site: Vec2) -> Dive {
  var dive = Dive(1)
  put_diver(edit dive.lagoon, site)
  expect dive.build_cairn().starts_with("You've built Diver's Cairn.")
  dive
}

test "the torch is hung and taken only beside its shelter, and no store or mind changes" {
  var dive = Dive(1), controls = Controls { pace: :paused }
  before = copy dive.lagoon
  put_diver(edit dive.lagoon, middle_site)
  expect dive.hang_or_take_torch(edit controls) == "Swim nearer to a shelter to hang your torch."
  expect not controls.is_torch_on and dive.lagoon.torch_hung_on is none

  _ = dive.build_cairn()
  expect dive.hang_or_take_torch(edit controls) == "Your torch is hanging on Diver's Cairn."
  expect controls.is_torch_on

  // Neither a refusal nor taking it touches the switch.
  is_on = each(true, false)
  controls.is_torch_on = is_on
  put_diver(edit dive.lagoon, vec2(160, 80))
  dive.advance(controls, 0.25)
  expect dive.hang_or_take_torch(edit controls)
    == "Your torch is on Diver's Cairn. Swim back for it."
  expect dive.lagoon.torch_hung_on == 5

  put_diver(edit dive.lagoon, middle_site)
  expect dive.hang_or_take_torch(edit controls) == "You have your torch again."
  expect dive.lagoon.torch_hung_on is none and controls.is_torch_on == is_on
  expect contents(dive.lagoon.habitat.ledger) == contents(before.habitat.ledger)
  expect dive.lagoon.society.minds == before.society.minds
}

test "the torch can be hung from on a rock or where a cairn would be refused, and nowhere else" {
  var dive = Dive(1), controls = Controls {}
  for x in 5..=195 by 5 {
    for y in 9..=105 by 4 {
      put_diver(edit dive.lagoon, vec2(F32(x), F32(y)))
      var builder = copy dive
      is_refused = builder.build_cairn().starts_with("That's too near")
      is_on_rock =
        dive.lagoon.habitat.shelters.any(rock => (rock.at - dive.lagoon.diver.at).length() <= 8)
      expect dive.hang_or_take_torch(edit controls).starts_with("Your torch is hanging")
        == (is_on_rock or is_refused)
      if is_on_rock or is_refused { expect dive.lagoon.take_torch() }
    }
  }
}

test "of two shelters the torch is hung on the nearer, and it can be taken from beside the other" {
  var dive = Dive(1), controls = Controls {}
  put_diver(edit dive.lagoon, vec2(86, 83))
  expect dive.build_cairn().starts_with("That's too near Old Thicket.")
  expect dive.hang_or_take_torch(edit controls) == "Your torch is hanging on Lone Rock."
  expect dive.lagoon.take_torch()

  put_diver(edit dive.lagoon, vec2(60, 83))
  expect dive.hang_or_take_torch(edit controls) == "Your torch is hanging on Old Thicket."
  put_diver(edit dive.lagoon, vec2(86, 83))
  expect dive.hang_or_take_torch(edit controls) == "You have your torch again."
}

test "the torch can be hung on the last cairn, when no stones are left" {
  var dive = Dive(1), controls = Controls {}
  for site in cairn_sites { _ = build_at(edit dive.lagoon, site) }
  expect dive.hang_or_take_torch(edit controls) == "Your torch is hanging on Last Cairn."
}

test "the torch is hung on Far Rock from on it or above it, and not from just off it" {
  for (x, y, answer) in [
    (62, 53, "Your torch is hanging on Far Rock."),
    (62, 60, "Your torch is hanging on Far Rock."),
    (62, 61, "Your torch is hanging on Far Rock."),
    (69, 53, "Your torch is hanging on Far Rock."),
    (70, 53, "Your torch is hanging on Far Rock."),
    (62, 42, "Your torch is hanging on Far Rock."),
    (71, 53, "Swim nearer to a shelter to hang your torch."),
    (62, 62, "Your torch is hanging on Old Thicket."),
  ] {
    var dive = Dive(1)
    expect use_torch_at(edit dive, vec2(F32(x), F32(y))) == answer
  }
}

test "the torch is taken back from on Far Rock, and not from just off it" {
  var dive = Dive(1)
  _ = use_torch_at(edit dive, over_far_rock)
  expect use_torch_at(edit dive, vec2(71, 53)) == "Your torch is on Far Rock. Swim back for it."
  expect use_torch_at(edit dive, vec2(62, 53)) == "You have your torch again."
}

test "the torch is hung on a cairn and taken back from on it" {
  (site, on_it) =
    each((left_site, vec2(38, 62)), (far_left_site, vec2(16, 58)), (far_right_site, vec2(175, 58)))
  var dive = dive_with_cairn(site)
  expect use_torch_at(edit dive, on_it) == "Your torch is hanging on Diver's Cairn."
  expect use_torch_at(edit dive, on_it) == "You have your torch again."
}

test "on two rocks, the torch is hung on the nearer or else the older, and is taken from either" {
  (y, name) = each((53, "Far Rock"), (58, "Far Rock"), (58.5, "Far Rock"), (60, "Diver's Cairn"))
  var dive = dive_with_cairn(vec2(62, 53))
  expect dive.lagoon.habitat.shelters[5].at == vec2(62, 64)
  expect use_torch_at(edit dive, vec2(62, F32(y))) == "Your torch is hanging on {name}."
  expect use_torch_at(edit dive, vec2(62, 60)) == "You have your torch again."
}

test "wherever the cairns stand, a diver on a rock is told that the torch hangs on the nearest" (
  sites: [(u8, u8); 4],
) {
  var dive = Dive(1)
  for (x, y) in sites {
    put_diver(edit dive.lagoon, vec2(F32(x), F32(y) / 2))
    _ = dive.build_cairn()
  }

  rocks = copy dive.lagoon.habitat.shelters
  for rock in rocks {
    for offset in [vec2(0, 0), vec2(7.9, 0), vec2(-7.9, 0), vec2(0, 7.9), vec2(0, -7.9)] {
      at = rock.at + offset
      nearest = rocks.sorted_by(other => (other.at - at).length())[0]
      expect use_torch_at(edit dive, at) == "Your torch is hanging on {nearest.name}."
      expect use_torch_at(edit dive, at) == "You have your torch again."
    }
  }
}

// What U and the logbook's button do and say.

// The torch has hung on Diver's Cairn for this many days, with the diver in open water.
fn dive_with_lit_cairn(days: F32) -> Dive {
  var dive = Dive(1)
  _ = build_lit_cairn_and_leave(edit dive.lagoon, middle_site)
  dive.lagoon.run(days * day_seconds)
  dive
}

test "a cairn that's home to fish isn't taken back, and the diver is told why" {
  var dive = dive_with_lit_cairn(10)
  fish = dive.lagoon.society.minds.count(mind => mind.home == 5)
  expect fish > 1
  expect dive.take_back_cairn()
    == "You can't take back Diver's Cairn while it's home to {fish} fish."
  expect dive.lagoon.torch_hung_on == 5
}

test "a refusal to take back a cairn leaves the torch on it, for a diver who's beside it to take" {
  var dive = dive_with_lit_cairn(10)
  put_diver(edit dive.lagoon, middle_site)
  expect dive.take_back_cairn() == "You can't take back Diver's Cairn while it's home to 31 fish."
  expect dive.lagoon.torch_hung_on == 5
  expect use_torch_at(edit dive, middle_site) == "You have your torch again."
}

test "in two months with a lit cairn, no shelter moves or changes its name" {
  set_time_limit(3m)
  habitat = dive_with_lit_cairn(60).lagoon.habitat
  expect habitat.shelters.map(place => (place.name, place.at, habitat.coral(place.id))) == [
    ("Old Thicket", vec2(48, 90), 8927),
    ("Cathedral", vec2(126, 58), 5353),
    ("Rose Garden", vec2(160, 93), 7018),
    ("Lone Rock", vec2(104, 95), 0),
    ("Far Rock", vec2(62, 53), 0),
    ("Diver's Cairn", vec2(90, 72), 3246),
  ]
}

fn news_of_days(edit dive: Dive, days: Int) -> List<Text> {
  var told = List<Text>()
  for _ in 0..days * 4 {
    dive.lagoon.run(day_seconds / 4)
    told.append(dive.chronicle.observe(dive.lagoon).map(news => news.text))
  }

  told
}

test "a cairn that's taken back on the dawn when its fish leave has no news, and the next starts afresh" {
  set_time_limit(3m)
  var dive = Dive(1)
  _ = build_lit_cairn_and_leave(edit dive.lagoon, middle_site)
  expect news_of_days(edit dive, 15).has("Diver's Cairn has its first coral.")

  // The chronicle last saw them all at the cairn.
  empty_cairn(edit dive.lagoon, 5)
  expect dive.lagoon.calendar.phase() == :dawn
  expect dive.take_back_cairn() == "You've taken back Diver's Cairn."
  expect dive.chronicle.mornings.all(morning => morning.residents[5] == 0)
  expect not news_of_days(edit dive, 1).any(text => text.contains("Cairn"))

  _ = build_lit_cairn_and_leave(edit dive.lagoon, middle_site)
  expect news_of_days(edit dive, 15).has("Diver's Cairn has its first coral.")
}

test "a press that's refused because fish live at the cairn doesn't silence the next" {
  var dive = dive_with_lit_cairn(10)
  (cairn, fish) = (dive.lagoon.habitat.shelters[5], dive.lagoon.society.residents[5])
  for time in [0.0, 100.0] {
    expect dive.take_back_named_cairn(TakeBackClick { cairn, began: time, ended: time })
      == "You can't take back Diver's Cairn while it's home to {fish} fish."
  }
}

// The button's name is brought up to date only by `report`, so it can be far behind.
type Touch = build(Site) | key_u | report | button(after: Pause, held: Pause)
type Site = Int where 0 <= it <= 3

table Pause | milliseconds: F64 {
  instant   | 0
  short     | 250
  nearly    | 499
  half      | 500
}

test "the button takes just the cairn that it names, and not within half a second of its last" (
  touches: List<Touch>,
) {
  var dive = Dive(1), named: Shelter? = none, now = 0.0, quiet_until = 0.0
  for touch in [Touch.build(0), :build(1), :build(2), :report] + touches {
    before = copy dive.lagoon.habitat.shelters
    match touch {
      :build(site) => {
        put_diver(edit dive.lagoon, cairn_sites[site])
        _ = dive.build_cairn()
      }
      :key_u => {
        _ = dive.take_back_cairn()
        expect dive.lagoon.habitat.shelters == before[..max(before.size - 1, 5)]
      }
      :report => named = dive.lagoon.habitat.newest_cairn()
      :button(after, held) => {
        cairn = named else continue
        began = now + after.milliseconds
        now = began + held.milliseconds
        answer = dive.take_back_named_cairn(TakeBackClick { cairn, began, ended: now })
        if began >= quiet_until and before.last() == cairn {
          expect answer == "You've taken back {cairn.name}."
          expect dive.lagoon.habitat.shelters == before[..before.size - 1]
          quiet_until = now + 500.0
        } else {
          expect answer is none and dive.lagoon.habitat.shelters == before
        }
      }
    }
  }
}
