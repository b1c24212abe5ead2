// A new lagoon, with its fish at rest on the three reefs.
part of lagoon

pub fn Lagoon.new(seed: Int) -> Lagoon {
  claim Society.new.calls.size == 1 and Ledger.new.calls.size == 1
  claim every Habitat.new returned stocked { identical(result.habitat.ledger, stocked.ledger) }
  claim every Society.new returned founded { identical(result.society, founded) }
  claim every mind in result.society.minds { mind.memory.all(days => days == 0) }
  claim every mind in result.society.minds { mind.fondness.all(fondness => fondness == 0) }

  var rng = random.new(seed), minds = List<Mind>(), snappers = List<Snapper>()
  for id in 0..fish_count {
    temperament = Temperament { sociability: rng.between(1, 3), timidity: rng.between(1, 3) }
    minds.push(Mind { home: first_home(id), temperament, loyalty: loyalty.max_loyalty })
    snappers.push(Snapper(id, edit rng))
  }

  var lagoon = Lagoon { habitat: Habitat(), society: Society(minds), snappers, rng }
  lagoon.seat_fish()
  lagoon
}

table first_home(fish: FishId) -> ShelterId {
  0..=169   => 0
  170..=302 => 1
  else      => 2
}

fn Lagoon.seat_fish(edit self) {
  schools = @schools()
  for edit fish in @snappers {
    goal = schools[@society.home_of(fish.id)].resting_place(fish, @time)
    (fish.at, fish.altitude, fish.facing) = (goal.at, goal.altitude, shading.sign(goal.facing))
  }
}
