// The part of the lagoon that the window shows.
import shading { Camera2d, Vec2, vec2 }
import ../life/seabed

// The largest view of this shape that has nothing but lagoon in it, as near `center` as can be.
// `aspect` is the window's width over its height.
pub fn view_around(center: Vec2, aspect: F32) -> Camera2d {
  size = vec2(aspect, 1) * min(seabed.height, seabed.width / aspect)
  top_left = (center - size / 2).min(vec2(seabed.width, seabed.height) - size).max(Vec2.zero())
  Camera2d { top_left, size }
}

test "a tall window shows a slice of the lagoon, and stops at its edge" {
  view = view_around(vec2(195, 50), 0.5)
  expect view == Camera2d { top_left: vec2(143.75, 0), size: vec2(56.25, 112.5) }
}
