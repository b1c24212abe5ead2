// The figures that the page shows about the lagoon.
import fields
import shading { Vec2, vec2 }
import ./life/calendar { Phase }
import ./life/lagoon { Lagoon }
import ./life/shelter { Shelter }
import ./rules/nutrients { ShelterId }
import ./rules/rating

// A label may rise this far over its rock's foot to clear the toolbar, which is short of the torch.
const label_overlap: F32 = 2

pub table Pool | label: Str {
  meadow       | "Meadow"
  fish         | "Fish"
  coral        | "Coral"
  water        | "Water"
}

// `label_at` is the place in the lagoon for its name, which can slide up as far as
// `label_limit`. `known_by` is how many fish live there or remember it, and `fond` how many have any
// fondness for it.
pub data Census {
  key id: ShelterId,
  name: Text,
  label_at: Vec2,
  label_limit: F32,
  fish: Size,
  room: Size,
  coral: Size,
  alarm: Int,
  known_by: Int,
  fond: Int,
}

pub Census is fields.Fields

pub data Report {
  day: Int,
  phase: Phase,
  units: [Int; 4],
  shelters: List<Census>,
  cairns_left: Int,
  is_torch_hung: Bool,
}

pub fn Report.of(lagoon: Lagoon) -> Report {
  ledger = lagoon.habitat.ledger
  Report {
    day: lagoon.calendar.day,
    phase: lagoon.calendar.phase(),
    units: [ledger.meadow.sum(), ledger.bellies.sum(), ledger.corals.sum(), ledger.water],
    shelters: lagoon.habitat.shelters.map(place => census_of(lagoon, place)),
    cairns_left: lagoon.habitat.cairns_left(),
    is_torch_hung: lagoon.torch_hung_on is not none,
  }
}

pub fn Report.units_in(self, pool: Pool) -> Int { @units[Int(pool)] }

fn census_of(lagoon: Lagoon, place: Shelter) -> Census {
  // Each fish that lives there or remembers it counts once, so it's known to all of its own.
  claim result.known_by
    == lagoon.society.minds.count(mind => mind.home == place.id or mind.memory[place.id] > 0)
  claim result.fish <= result.known_by <= nutrients.fish_count

  coral = lagoon.habitat.coral(place.id)
  Census {
    id: place.id,
    name: place.name,
    label_at: vec2(place.at.x, place.at.y + place.radius(coral) * 0.33 + 1.5),
    label_limit: place.at.y - label_overlap,
    fish: lagoon.society.residents[place.id],
    room: rating.room_in(coral),
    coral,
    alarm: lagoon.society.alarms[place.id],
    known_by: lagoon.society.minds.count(mind => mind.knows(place.id)),
    fond: lagoon.society.minds.count(mind => mind.is_fond_of(place.id)),
  }
}

test "a shelter is known to its own fish, and to each other that has any of its week left" {
  var lagoon = Lagoon(1)
  lagoon.run(800)
  minds = lagoon.society.minds
  expect minds.any(mind => mind.memory.has(1))
  expect Report.of(lagoon).shelters.map(census => census.known_by)
    == List.filled_by(5, id => 420 - minds.count(mind => mind.home != id and mind.memory[id] == 0))
}

test "a shelter's fond fish are those with any fondness left, down to the last 10" {
  var lagoon = Lagoon(1)
  lagoon.diver.at = vec2(104, 84)
  _ = lagoon.hang_torch()
  (lagoon.diver.at, lagoon.diver.is_torch_on) = (vec2(100, 15), true)
  lagoon.run(52)
  fond = lagoon.society.minds.count(mind => mind.fondness[3] == 30)
  expect fond > 50

  lagoon.diver.is_torch_on = false
  for count in [fond, fond, fond, 0] {
    expect Report.of(lagoon).shelters.map(census => census.fond) == [0, 0, 0, count, 0]
    lagoon.run(80)
  }
}

test "in a new lagoon, each shelter is known to the fish that live there" {
  expect Report.of(Lagoon(1)).shelters.map(census => census.known_by) == [170, 133, 117, 0, 0]
}
