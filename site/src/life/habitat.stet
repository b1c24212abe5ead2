// The parts of the lagoon that stay put. Seagrass takes nutrients up from the water, and coral
// slowly wears away into it.
import random { Rng }
import shading { Vec2, noise, smoothstep, vec2 }
import ../rules/nutrients {
  FishId, Ledger, PatchId, ShelterId, fish_count, patch_capacity, patch_count, shelter_limit,
}
import ./calendar { day_seconds }
import ./seabed
import ./shelter { Shelter }

// These are shares of a whole store, for each day.
const uptake: F32 = 1.1
const erosion: F32 = 1.0 / 18

// A new reef needs this much seabed between it and its neighbor's edge.
const cairn_clearance: F32 = 16

// It also needs this much before the seabed ends, or it would grow out of the picture.
const cairn_margin: F32 = 16

const first_corals = [9200, 7000, 6200]
const first_grass = 24

pub type Habitat { pub ledger: Ledger, pub readonly shelters: List<Shelter> }
  // A shelter's id is its place in the list, so no two share their coral or their fish.
  claim every id, place in @shelters { place.id == id }
  // The first five always stand, and each cairn is named for its place in the list.
  claim 5 <= @shelters.size <= 9
  claim every id in 5..@shelters.size { @shelters[id].name == shelter.cairn_names[id - 5] }

// The first reefs were built as any other is, of units that fish carried in from the meadow.
pub fn Habitat.new() -> Habitat {
  claim Ledger.new.calls.size == 1
  claim result.shelters.size == 5
  claim every id in 3..shelter_limit { result.ledger.corals[id] == 0 }

  var habitat = Habitat { ledger: Ledger(), shelters: shelter.natural_shelters() }
  for id, coral in first_corals {
    for _ in 0..coral {
      habitat.feed(0)
      _ = habitat.ledger.pass(:belly(0), :coral(id))
    }
  }

  // The fish still have some of last night's meal.
  for fish in 0..fish_count {
    for _ in 0..2 { habitat.feed(fish) }
  }

  for _ in 0..first_grass {
    for patch in 0..patch_count { habitat.tend(patch) }
  }

  habitat
}

fn Habitat.feed(edit self, fish: FishId) {
  _ = @ledger.pass(:water, :meadow(0))
  _ = @ledger.pass(:meadow(0), :belly(fish))
}

pub fn Habitat.coral(self, id: ShelterId) -> Size { @ledger.corals[id] }

pub fn Habitat.grass_at(self, at: Vec2) -> Size { @ledger.meadow[seabed.patch_at(at)] }

// Why a cairn can't be built, or can't be taken back.
pub type Refusal = no_stones | too_near(name: Text) | no_cairn | inhabited(name: Text, fish: Size)

// Those that are standing, from the oldest to the newest.
pub fn Habitat.cairns(self) -> [Shelter] { @shelters[shelter.natural_count..] }

pub fn Habitat.cairns_left(self) -> Int {
  claim @shelters[5..].size + result == 4

  shelter.cairn_names.size - @cairns().size
}

pub fn Habitat.has_cairn(self) -> Bool { not @cairns().is_empty() }

pub fn Habitat.newest_cairn(self) -> Shelter? { @cairns().last() }

// Whether this shelter leaves no room for a cairn that's built over this point of the seabed.
pub fn Habitat.is_too_near(self, place: Shelter, foot: Vec2) -> Bool {
  at = seabed.keep_inside(foot, cairn_margin)
  seabed.distance(at, place.at) < place.radius(@coral(place.id)) + cairn_clearance
}

// Piles up a new shelter. It's bare rock, and no fish knows of it until one swims by.
pub fn Habitat.build_cairn(edit self, near: Vec2) -> Shelter {
  // The stones run out just when four cairns are standing.
  claim (fails Refusal.no_stones) == ((old @shelters)[5..].size == 4)
  claim @shelters.size == (old @shelters).size + (if succeeds { 1 } else { 0 })

  name = shelter.cairn_names.get(@cairns().size) else fail Refusal.no_stones
  if @shelters.first_where(place => @is_too_near(place, near)) is some(neighbor) {
    fail Refusal.too_near(neighbor.name)
  }

  cairn = Shelter { id: @shelters.size, name, at: seabed.keep_inside(near, cairn_margin) }
  @shelters.push(cairn)
  cairn
}

// Whether each store holds as much in both, apart from the water and this shelter's coral.
spec fn agree_except(shelter: Int, a: Ledger, b: Ledger) -> Bool {
  (every patch in 0..patch_count { a.amount(:meadow(patch)) == b.amount(:meadow(patch)) })
    and (every fish in 0..fish_count { a.amount(:belly(fish)) == b.amount(:belly(fish)) })
    and (every id in 0..shelter_limit { id == shelter or a.corals[id] == b.corals[id] })
}

// Its coral crumbles into the water.
pub fn Habitat.remove_newest_cairn(edit self) {
  require @has_cairn()
  spec before = old @ledger
  spec gone = (old @shelters).size - 1
  claim identical(@shelters[..], (old @shelters)[..gone])
  claim @ledger.corals[gone] == 0 and @ledger.water == before.water + before.corals[gone]
  claim agree_except(gone, @ledger, before)

  id = @shelters.size - 1
  while @ledger.pass(:coral(id), :water) {
    invariant @ledger.water + @ledger.corals[id] == before.water + before.corals[id]
    invariant agree_except(id, @ledger, before)
  }

  @shelters.truncate(id)
}

pub fn Habitat.step(edit self, seconds: F32, edit rng: Rng) {
  // Time alone feeds no coral, and takes nothing from a fish or gives it anything.
  claim before Ledger.pass(_, from, to) {
    (from, to) is (:water, :meadow(_)) | (:meadow(_) | :coral(_), :water)
  }

  days = seconds / day_seconds
  for _ in 0..round_at_random(F32(@ledger.water) * uptake * days, edit rng) {
    @tend(rng.below(patch_count))
  }

  for id in 0..@shelters.size {
    for _ in 0..round_at_random(F32(@coral(id)) * erosion * days, edit rng) {
      _ = @ledger.pass(:coral(id), :water)
    }
  }
}

// Grass grows by a unit if the ground can bear more, and withers by one if it bears too much.
fn Habitat.tend(edit self, patch: PatchId) {
  (grass, most) = (@ledger.meadow[patch], @most_grass_at(seabed.center_of(patch)))
  if grass < most { _ = @ledger.pass(:water, :meadow(patch)) }
  if grass > most { _ = @ledger.pass(:meadow(patch), :water) }
}

// Channels of poor sand wind through the meadow.
fn Habitat.most_grass_at(self, at: Vec2) -> Int {
  if @shelters.any(place => place.keeps_bare(@coral(place.id), at)) { return 0 }
  soil = smoothstep(0.2, 0.45, noise(at * vec2(0.04, 0.09) + vec2(3.3, 7.1)))
  (soil * F32(patch_capacity)).to_int_clamped(0, patch_capacity)
}

// Turns 2.3 into 3 three times in ten and otherwise into 2, so whole units keep the average rate.
pub fn round_at_random(amount: F32, edit rng: Rng) -> Int {
  (amount + F32(rng.float())).floor().to_int_clamped()
}
