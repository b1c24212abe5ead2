// The plan of a whole reef: which colonies stand where, and how much coral each one waits for.
// The plan never changes. The Ledger alone says how much of it shows.
import random { Rng }
import shading { Rgb, Vec2, direction, sqrt, srgb, vec2 }
import ../life/seabed
import ../life/shelter
import ../rules/nutrients { ShelterId, coral_capacity }
import ./colony { Form, Piece, spread }

const colony_count = 50

// A reef is drawn in rows, so that fish can lie between them. These are the rows' distances in
// front of its middle.
pub const row_offsets: [F32; 3] = [-4.5, -0.5, 4.5]

// A piece in its place on the reef. Its colony's age runs from 0.0 to 1.0 as the reef's growth goes
// from `born` to `grown`.
pub data Part { piece: Piece, root: Vec2, color: Rgb, born: F32, grown: F32, sway: F32 = 0 }

// A reef's width goes by the square root of its coral, so a new one changes quickly.
pub fn growth_of(coral: Size) -> F32 { sqrt(F32(coral)) }

pub fn Part.age(self, growth: F32) -> F32 { shading.saturate((growth - @born) / (@grown - @born)) }

// Each reef has its own three colors of staghorn, which also tint its other colonies.
const hues: [u32; 7] = [0xff5f8f, 0xff7a55, 0xe0489f, 0xa068ff, 0x7d8cff, 0xff8fb8, 0xff4f5e]
const stone_color = srgb(0x857a72)

// The parts of each row, from far to near.
pub fn plan(id: ShelterId) -> List<List<Part>> {
  var rng = random.new(id + 11), parts = bare_rock(edit rng)
  for rank in 0..colony_count { parts.append(plant(id, rank, edit rng)) }
  parts.sort_by(part => part.root.y)
  List.filled_by(row_offsets.size, row => parts.filter(part => row_of(part) == row))
}

fn row_of(part: Part) -> Int {
  if part.root.y < -2 { 0 } else if part.root.y < 2.5 { 1 } else { 2 }
}

fn bare_rock(edit rng: Rng) -> List<Part> {
  [vec2(0.3, -1.2), vec2(-2.8, 0.4), vec2(2.7, 0.8), vec2(-0.4, 1.6)].map(root => {
    size = vec2(1.15, 1) * (2.6 - root.y * 0.6 + spread(edit rng) * 0.3)
    piece = colony.lump(:stone, Vec2.zero(), size)
    Part { piece, root, color: stone_color, born: -2, grown: -1 }
  })
}

// Colonies spiral outward from the rock, and the oldest grow the tallest. Each stands on a knob of
// limestone that it has laid down.
fn plant(id: ShelterId, rank: Int, edit rng: Rng) -> List<Part> {
  lateness = F32(rank) / F32(colony_count)
  born = lateness.pow(1.2) * growth_of(coral_capacity) * 0.85
  reach = shelter.spread_of((born * born).to_int_clamped(0, coral_capacity)) - 2.5 + lateness * 3
  root = seabed.point_around(Vec2.zero(), direction(F32(rank + id) * 2.4), reach) * vec2(1.05, 0.7)
  form = form_of(rank, root)

  // The ones in front stay low, so that they don't hide the school.
  height = (20 - lateness.sqrt() * 12) * (1 + spread(edit rng) * 0.25)
    * shading.mix(1, 0.5, shading.smoothstep(0, 5, root.y))
  knob = vec2(3.4, 1.5 + height * 0.14) * (1 + spread(edit rng) * 0.2)
  color = color_of(id, form, edit rng)
  sway: F32 = if form == :fan { 1 } else { 0 }
  grown = born + 4 + height * 3

  var parts: List<Part> = [
    Part {
      piece: colony.lump(:stone, Vec2.zero(), knob),
      root,
      color: stone_color,
      born,
      grown: born + 9,
    },
  ]
  for piece in colony.lay_out(form, height, edit rng) {
    parts.push(Part { piece: raised(piece, knob.y * 0.75), root, color, born, grown, sway })
  }

  parts
}

fn raised(take piece: Piece, by: F32) -> Piece {
  piece.limb.from.y -= by
  piece.limb.to.y -= by
  piece
}

fn form_of(rank: Int, root: Vec2) -> Form {
  if rank < 3 { return :staghorn }
  behind: [Form; _] = [:staghorn, :fan, :staghorn, :table_top, :staghorn, :fan, :brain]
  in_front: [Form; _] = [:staghorn, :fingers, :brain, :staghorn, :table_top, :fan, :fingers]
  if root.y < 1.5 { behind[rank % behind.size] } else { in_front[rank % in_front.size] }
}

fn color_of(id: ShelterId, form: Form, edit rng: Rng) -> Rgb {
  hue = srgb(hues[(id * 3 + rng.below(3)) % hues.size])
  match form {
    :staghorn => hue
    :fan => srgb(0xa23ad6).mix(hue, 0.3)
    :fingers => srgb(0xffb9d2).mix(hue, 0.45)
    :brain => srgb(0x7fe0b0).mix(hue, 0.1)
    :table_top => srgb(0x58c8e8).mix(hue, 0.2)
  }
}

test "a rock with no coral shows nothing but stone, and the first unit shows as a bud" (
  id: ShelterId,
) {
  parts = plan(id).flat_map(row => row).filter(part => part.piece.shape != :stone)
  expect parts.all(part => part.age(growth_of(0)) == 0)
  expect parts.any(part => part.age(growth_of(1)) > 0)
}
