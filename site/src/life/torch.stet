// The torch: where it is, when it shines, and from where the diver can hang it or take it. How
// hunters answer its light is in lure.stet.
part of lagoon

// The torch is only of use once the light has begun to fail, which is at this hour of the dusk.
const lighting_hour: F32 = 0.57

// A diver is on a rock within this far of the middle of its foot.
const rock_reach: F32 = 8

// The shelter that the torch hangs on, or none while the diver has it.
pub fn Lagoon.torch_host(self) -> read Shelter? { @habitat.shelters[try @torch_hung_on] }

pub fn Lagoon.is_torch_shining(self) -> Bool {
  @diver.is_torch_on and @calendar.hour > lighting_hour
}

fn Lagoon.lure(self) -> Lure {
  host = @torch_host() else return :held(@diver.lure())
  :hung(host.hook(), host.at)
}

// This is a straight line in the picture, and not a distance over the seabed.
fn Lagoon.distance_to(self, place: Shelter) -> F32 { (@diver.at - place.at).length() }

fn Lagoon.is_on_rock(self, place: Shelter) -> Bool { @distance_to(place) <= rock_reach }

// The diver can reach a shelter from on its rock, or from wherever it would get a cairn refused.
fn Lagoon.is_in_reach(self, place: Shelter) -> Bool {
  @is_on_rock(place) or @habitat.is_too_near(place, @diver.foot())
}

// A rock that the diver is on comes before any other. Of two that are as near, it's the older.
fn Lagoon.nearest_in_reach(self) -> Shelter? {
  rocks = @habitat.shelters.filter(place => @is_on_rock(place))
  if not rocks.is_empty() { return rocks.min_by(place => @distance_to(place)) }

  @habitat.shelters
    .filter(place => @is_in_reach(place))
    .min_by(place => seabed.distance(@diver.foot(), place.at))
}

// How far the diver is from the middle of this rock's foot, in a straight line in the picture.
// This is for the claims, and leaves `distance_to` alone so that a slip there isn't in them too.
spec fn Lagoon.gap_to(self, place: Shelter) -> F32 { (@diver.at - place.at).length() }

// Returns the shelter that it now hangs on, or none if the diver isn't near one.
pub fn Lagoon.hang_torch(edit self) -> Shelter? {
  require @torch_hung_on is none
  claim @torch_hung_on == result?.id

  // A diver who's on a rock is never refused, and the torch goes to no rock that's farther away,
  // nor to a newer one that's as near.
  claim every place in @habitat.shelters {
    if @gap_to(place) <= 8 {
      result is some(host)
        and identical(host, @habitat.shelters[host.id])
        and @gap_to(host) <= @gap_to(place)
        and (@gap_to(host) < @gap_to(place) or host.id <= place.id)
    }
  }

  chosen = try @nearest_in_reach()
  @torch_hung_on = chosen.id
  chosen
}

// Returns whether the diver was near enough to the shelter that it hung on.
pub fn Lagoon.take_torch(edit self) -> Bool {
  claim @torch_hung_on == (if result { none } else { old @torch_hung_on })

  // It can always be taken from a rock that the diver is on.
  claim if old @torch_hung_on is some(id) and @gap_to(@habitat.shelters[id]) <= 8 { result }

  host = @torch_host() else return false
  if not @is_in_reach(host) { return false }
  @torch_hung_on = none
  true
}
