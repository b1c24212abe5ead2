// The rocks that fish can shelter at. How much coral each one bears is in the Ledger.
import shading { Vec2, sqrt, vec2 }
import ../rules/nutrients { ShelterId }
import ./seabed

// `at` is the middle of the rock's foot, on the seabed.
pub data Shelter { id: ShelterId, name: Text, at: Vec2 }

// The natural shelters come first in the lagoon's list, and the cairns follow.
pub const natural_count = 5

pub fn natural_shelters() -> List<Shelter> {
  [
    Shelter { id: 0, name: "Old Thicket", at: vec2(48, 90) },
    Shelter { id: 1, name: "Cathedral", at: vec2(126, 58) },
    Shelter { id: 2, name: "Rose Garden", at: vec2(160, 93) },
    Shelter { id: 3, name: "Lone Rock", at: vec2(104, 95) },
    Shelter { id: 4, name: "Far Rock", at: vec2(62, 53) },
  ]
}

// The diver can build one cairn for each of these names.
pub const cairn_names: List<Text> = [
  "Diver's Cairn", "Lantern Cairn", "Pilgrim Cairn", "Last Cairn",
]

// Half the width of a reef that has this much coral, before it's scaled for its distance.
pub fn spread_of(coral: Size) -> F32 { 4.5 + sqrt(F32(coral)) * 0.21 }

pub fn Shelter.scale(self) -> F32 { seabed.scale_at(@at.y) }

pub fn Shelter.radius(self, coral: Size) -> F32 { spread_of(coral) * @scale() }

// Where a hung torch shines from. It's over the rock itself, so coral never moves it.
pub fn Shelter.hook(self) -> Vec2 { @at - vec2(0, 5.5 * @scale()) }

// A reef stands in a ring of bare sand, which widens as it grows.
pub fn Shelter.keeps_bare(self, coral: Size, at: Vec2) -> Bool {
  seabed.distance(at, @at) < @radius(coral) + 5
}

pub fn Shelter.is_visible_from(self, coral: Size, at: Vec2) -> Bool {
  seabed.distance(at, @at) < @radius(coral) * 0.6 + 5
}
