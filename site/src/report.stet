// The figures that the page shows about the lagoon.
import fields
import shading { Vec2, vec2 }
import ./life/calendar { Phase }
import ./life/lagoon { Lagoon }
import ./life/shelter { Shelter }
import ./rules/nutrients { ShelterId }
import ./rules/rating

// A torch within this far to either side of a label's top, or this far below it, could be behind
// that label in a small window.
const label_reach = vec2(15, 12)

pub table Pool | label: Str {
  meadow       | "Meadow"
  fish         | "Fish"
  coral        | "Coral"
  water        | "Water"
}

// `label_at` is the place in the lagoon for its name, which can slide up as far as
// `label_limit`, just under a hung torch. `known_by` is how many fish live there or remember it,
// and `fond` how many have any fondness for it.
pub data Census {
  key id: ShelterId,
  name: Text,
  label_at: Vec2,
  label_limit: F32,
  fish: Size,
  room: Size,
  coral: Size,
  alarm: Int,
  known_by: Int,
  fond: Int,
}

pub Census is fields.Fields

pub data Report {
  day: Int,
  phase: Phase,
  units: [Int; 4],
  shelters: List<Census>,
  cairns_left: Int,
  newest_cairn: Shelter?,
  is_torch_hung: Bool,
}

pub fn Report.of(lagoon: Lagoon) -> Report {
  ledger = lagoon.habitat.ledger
  Report {
    day: lagoon.calendar.day,
    phase: lagoon.calendar.phase(),
    units: [ledger.meadow.sum(), ledger.bellies.sum(), ledger.corals.sum(), ledger.water],
    shelters: lagoon.habitat.shelters.map(place => census_of(lagoon, place)),
    cairns_left: lagoon.habitat.cairns_left(),
    newest_cairn: lagoon.habitat.newest_cairn(),
    is_torch_hung: lagoon.torch_hung_on is not none,
  }
}

pub fn Report.units_in(self, pool: Pool) -> Int { @units[Int(pool)] }

// A label lies below its own shelter, and steps aside for a torch that hangs on the next one down.
fn label_place(lagoon: Lagoon, place: Shelter) -> Vec2 {
  at = place.at + vec2(0, place.radius(lagoon.habitat.coral(place.id)) * 0.33 + 1.5)
  host = lagoon.torch_host() else return at
  torch = host.hook()
  offset = torch - at
  if offset.x.abs() >= label_reach.x or torch.y < place.at.y or offset.y > label_reach.y {
    return at
  }

  vec2(torch.x + (if offset.x > 0 { -label_reach.x } else { label_reach.x }), at.y)
}

fn census_of(lagoon: Lagoon, place: Shelter) -> Census {
  // Each fish that lives there or remembers it counts once, so it's known to all of its own.
  claim result.known_by
    == lagoon.society.minds.count(mind => mind.home == place.id or mind.memory[place.id] > 0)
  claim result.fish <= result.known_by <= nutrients.fish_count

  // No fish is counted as fond of a shelter that it doesn't know.
  claim result.fond == lagoon.society.minds.count(mind => mind.fondness[place.id] > 0)
  claim result.fond <= result.known_by

  coral = lagoon.habitat.coral(place.id)
  Census {
    id: place.id,
    name: place.name,
    label_at: label_place(lagoon, place),
    label_limit: place.hook().y + place.scale(),
    fish: lagoon.society.residents[place.id],
    room: rating.room_in(coral),
    coral,
    alarm: lagoon.society.alarms[place.id],
    known_by: lagoon.society.minds.count(mind => mind.knows(place.id)),
    fond: lagoon.society.minds.count(mind => mind.is_fond_of(place.id)),
  }
}

test "a shelter is known to its own fish, and to each other that has any of its week left" {
  var lagoon = Lagoon(1)
  lagoon.run(800)
  minds = lagoon.society.minds
  expect minds.any(mind => mind.memory.has(1))
  expect Report.of(lagoon).shelters.map(census => census.known_by)
    == List.filled_by(5, id => 420 - minds.count(mind => mind.home != id and mind.memory[id] == 0))
}

test "a shelter's fond fish are those with any fondness left, down to the last 10" {
  var lagoon = Lagoon(1)
  lagoon.diver.at = vec2(104, 84)
  _ = lagoon.hang_torch()
  (lagoon.diver.at, lagoon.diver.is_torch_on) = (vec2(100, 15), true)
  lagoon.run(52)
  fond = lagoon.society.minds.count(mind => mind.fondness[3] == 30)
  expect fond > 50

  lagoon.diver.is_torch_on = false
  for count in [fond, fond, fond, 0] {
    expect Report.of(lagoon).shelters.map(census => census.fond) == [0, 0, 0, count, 0]
    lagoon.run(80)
  }
}

test "in a new lagoon, each shelter is known to the fish that live there" {
  expect Report.of(Lagoon(1)).shelters.map(census => census.known_by) == [170, 133, 117, 0, 0]
}
