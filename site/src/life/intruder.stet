// Something large that the snappers keep their distance from.
import shading { Vec2, vec2 }

// Fish keep out of an ellipse around `at`, with `berth` as its half width and half height.
pub data Intruder { at: Vec2, berth: Vec2 }

// It's 1.0 at the edge of the berth.
pub fn Intruder.remoteness(self, at: Vec2) -> F32 { ((at - @at) / @berth).length() }

// Moves a place out of the berth. Places up to twice as far away give a little too, so a school
// opens round the intruder like a curtain.
pub fn Intruder.part(self, at: Vec2) -> Vec2 {
  remoteness = @remoteness(at)
  if remoteness >= 2 { return at }
  parted = 1 + remoteness * remoteness / 4
  @at + (((at - @at) / @berth).normalize() else vec2(0, -1)) * @berth * parted
}

test "no place is left inside the berth, and far ones aren't moved" (x: i8, y: i8) {
  intruder = Intruder { at: vec2(1, 2), berth: vec2(10, 6) }
  at = vec2(F32(x), F32(y)) / 4
  expect intruder.remoteness(intruder.part(at)) > 0.999
  expect intruder.remoteness(at) < 2 or intruder.part(at) == at
}
