// The viewer, who swims through the lagoon.
import math { tau }
import shading { Vec2, clamp, direction, mix, vec2 }
import ./intruder { Intruder }
import ./seabed

const top_speed: F32 = 19
const start = vec2(99, 36)

// The diver swims to `target`, and then hovers there. `facing` runs from -1.0 for left to 1.0 for
// right, and `kick` is the angle that the legs have reached in their cycle. `is_torch_on` holds
// wherever the torch is.
pub data Diver {
  at: Vec2 = start,
  target: Vec2 = start,
  velocity: Vec2 = Vec2.zero(),
  facing: F32 = 1,
  side: F32 = 1,
  pitch: F32 = 0,
  kick: F32 = 0,
  is_torch_on: Bool = false,
}

pub fn Diver.head_for(edit self, target: Vec2) {
  @target = target.max(vec2(5, 9)).min(vec2(seabed.width - 5, seabed.height - 7))
}

pub fn Diver.swim(edit self, seconds: F32) {
  offset = @target - @at
  wanted = offset.normalize_or_zero() * min(offset.length() * 1.3, top_speed)
  @velocity = @velocity.mix(wanted, min(seconds * 4, 1))
  @at += @velocity * seconds

  if @velocity.x.abs() > 1.5 { @side = shading.sign(@velocity.x) }
  @facing = clamp(@facing + @side * seconds * 4, -1, 1)
  @pitch = mix(@pitch, @velocity.y.atan2(@velocity.x.abs() + 9), min(seconds * 3, 1))
  @kick = shading.modulo(@kick + (1.6 + @velocity.length() * 0.3) * seconds, tau)
}

// The point on the seabed that's under the diver.
pub fn Diver.foot(self) -> Vec2 { vec2(@at.x, max(@at.y + 11, 58)) }

pub fn Diver.scale(self) -> F32 { seabed.scale_at(@foot().y) }

// The place in the picture of a point on the body, where x runs toward the head and y toward the
// belly. The body looks shorter as it turns round.
pub fn Diver.place(self, point: Vec2) -> Vec2 {
  @at + point.rotate(direction(@pitch)) * vec2(@facing, 1) * @scale()
}

pub fn Diver.torch(self) -> Vec2 { @place(vec2(7.5, 2.8)) }

// The middle of the pool of light, where small prey gather after dark.
pub fn Diver.lure(self) -> Vec2 {
  @place(vec2(24, 7)).max(vec2(0, 6)).min(vec2(seabed.width, seabed.height - 4))
}

pub fn Diver.intruder(self) -> Intruder { Intruder { at: @at, berth: vec2(13, 6.5) * @scale() } }

test "the diver turns round, swims to the target and stops there" {
  var diver = Diver {}
  diver.head_for(vec2(30, 80))
  for _ in 0..40 { diver.swim(0.25) }
  expect (diver.at - vec2(30, 80)).length() < 0.1 and diver.facing == -1
}

test "the diver stays in the lagoon" (x: i16, y: i16) {
  var diver = Diver {}
  diver.head_for(vec2(F32(x), F32(y)))
  for _ in 0..600 {
    diver.swim(0.02)
    expect 0 < diver.at.x < seabed.width and 0 < diver.at.y < seabed.height
  }
}
