// The part of the lagoon that the window shows.
import shading { Camera2d, Vec2, exp, mix, vec2 }
import ../life/seabed

// At a `zoom` of 1.0 it shows as much as it can. `aspect` is the window's width over its height.
pub data Camera { center: Vec2, zoom: F32 = 1, aspect: F32 = 1.6 }

pub fn Camera.glide(edit self, center: Vec2, zoom: F32, seconds: F32) {
  @center = center.mix(@center, exp(seconds * -2.5))
  @zoom = mix(zoom, @zoom, exp(seconds * -4))
}

// Moves just far enough that this point isn't in the window's outer 15 in 100.
pub fn Camera.keep_in_view(edit self, point: Vec2) {
  slack = @view().size * 0.35
  @center = @center.max(point - slack).min(point + slack)
}

// The view stops at the lagoon's edges.
pub fn Camera.view(self) -> Camera2d {
  size = vec2(@aspect, 1) * (min(seabed.height, seabed.width / @aspect) / @zoom)
  top_left = (@center - size / 2).min(vec2(seabed.width, seabed.height) - size).max(Vec2.zero())
  Camera2d { top_left, size }
}

// A point in the window runs from (0, 0) at its top left to (1, 1).
pub fn Camera.from_window(self, point: Vec2) -> Vec2 { @view().top_left + point * @view().size }

test "a tall window shows a slice of the lagoon, and stops at its edge" {
  camera = Camera { center: vec2(195, 50), aspect: 0.5 }
  expect camera.view() == Camera2d { top_left: vec2(143.75, 0), size: vec2(56.25, 112.5) }
}

test "a close view is centered on what it follows" {
  camera = Camera { center: vec2(80, 60), zoom: 2, aspect: 2 }
  expect camera.from_window(vec2(0.5, 0.5)) == vec2(80, 60)
  expect camera.from_window(vec2(1, 0)) == vec2(130, 35)
}
