// The shape of the lagoon. It's a flat picture, with x to the right and y down. Open water is at
// the top and the seabed is below it, where things look larger the lower they stand.
import shading { Vec2, vec2 }
import ../rules/nutrients { PatchId, patch_count }

pub const width: F32 = 200
pub const height: F32 = 112.5
pub const far_edge: F32 = 37.5

pub const patch_size: F32 = 5
pub const patch_columns = 40
pub const patch_rows = patch_count / patch_columns

// How large something looks when it stands at this y.
pub fn scale_at(y: F32) -> F32 { (y + 32) / 115 }

pub fn patch_at(at: Vec2) -> PatchId {
  column = (at.x / patch_size).to_int_clamped(0, patch_columns - 1)
  row = ((at.y - far_edge) / patch_size).to_int_clamped(0, patch_rows - 1)
  row * patch_columns + column
}

pub fn center_of(patch: PatchId) -> Vec2 {
  (column, row) = (F32(patch % patch_columns), F32(patch / patch_columns))
  vec2(column + 0.5, row + 0.5) * patch_size + vec2(0, far_edge)
}

// The nearest point on the seabed that's at least `margin` from its edges.
pub fn keep_inside(at: Vec2, margin: F32) -> Vec2 {
  at.max(vec2(margin, far_edge + margin)).min(vec2(width - margin, height - margin))
}

// The seabed is seen at a slant, so a circle on it looks this much flatter than it's wide.
pub const flattening: F32 = 0.55

pub fn distance(a: Vec2, b: Vec2) -> F32 { vec2(a.x - b.x, (a.y - b.y) / flattening).length() }

pub fn point_around(center: Vec2, heading: Vec2, radius: F32) -> Vec2 {
  center + vec2(heading.x, heading.y * flattening) * radius
}

test "each patch's center lies in that patch" (patch: PatchId) {
  expect patch_at(center_of(patch)) == patch
}

test "the patches are squares of 5 units, in rows of 40 from the far edge" {
  expect patch_at(vec2(4.9, 42.4)) == 0 and patch_at(vec2(5, 42.4)) == 1
  expect patch_at(vec2(199, 42.4)) == 39 and patch_at(vec2(0, 42.5)) == 40
}

expect patch_at(vec2(-50, 0)) == 0 and patch_at(vec2(500, 500)) == 599
