// One snapper's body, and how it swims. Its home and its memory are in the Society.
import math { tau }
import random { Rng }
import shading { Vec2, clamp, direction, mix, sqrt, vec2 }
import ../rules/nutrients { FishId }
import ./intruder { Intruder }

// A filing fish has come `distance` along its trail. A hunting one bites at `spot` and moves on
// once its `patience` has run out. A following one keeps to the torchlight, held or hung.
pub type Activity =
  | sheltering
  | filing(distance: F32)
  | hunting(spot: Vec2, patience: F32)
  | following

// `at` is its place in the picture, which is `altitude` above the seabed. `slot` is its place in a
// school of radius 1, and `turn` its place in a queue, from 0.0 to 1.0. `facing` runs from -1.0
// for left to 1.0 for right, and `stroke` is the angle that its tail has reached in its cycle.
// `fright` fades from 1.0 after a scare. `circled` is how many seconds it has spent on a hung torch
// tonight.
pub data Snapper {
  id: FishId,
  slot: Vec2,
  turn: F32,
  activity: Activity = :sheltering,
  at: Vec2 = Vec2.zero(),
  altitude: F32 = 0,
  velocity: Vec2 = Vec2.zero(),
  facing: F32 = 1,
  pitch: F32 = 0,
  stroke: F32 = 0,
  fright: F32 = 0,
  circled: F32 = 0,
}

// Where a fish would like to be. Once it's there, it lies as `facing` and `pitch` say.
pub data Goal { at: Vec2, altitude: F32, top_speed: F32, facing: F32, pitch: F32 = 0 }

pub fn Snapper.new(id: FishId, edit rng: Rng) -> Snapper {
  (angle, area) = rng.float32_pair()
  Snapper { id, slot: direction(angle * tau) * sqrt(area), turn: F32(rng.float()) }
}

// The point on the seabed that's under it.
pub fn Snapper.foot(self) -> Vec2 { @at + vec2(0, @altitude) }

pub fn Snapper.is_frightened(self) -> Bool { @fright > 0.5 }

pub fn Snapper.swim(edit self, goal: Goal, intruders: [Intruder], seconds: F32) {
  var target = goal.at, escape = Vec2.zero()
  @fright = max(@fright - seconds, 0)
  for intruder in intruders {
    target = intruder.part(target)
    closeness = 1.15 - intruder.remoteness(@at)
    if closeness > 0 {
      @fright = 1
      escape += (@at - intruder.at).normalize_or_zero() * (closeness * closeness * 70)
    }
  }

  offset = target - @at
  wanted = offset.normalize_or_zero() * min(offset.length() * 2, goal.top_speed) + escape
  @velocity = @velocity.mix(wanted, min(seconds * 4, 1))
  @at += @velocity * seconds
  @altitude = mix(@altitude, goal.altitude, min(seconds * 1.5, 1))
  @turn_body(goal, seconds)
}

// A fish that's under way points where it's going.
fn Snapper.turn_body(edit self, goal: Goal, seconds: F32) {
  speed = @velocity.length()
  is_under_way = speed > 2.5
  side = if is_under_way { @velocity.x } else { goal.facing }
  slope = if is_under_way { @velocity.y.atan2(@velocity.x.abs() + speed * 0.3) } else { goal.pitch }
  @facing = clamp(@facing + (if side < 0 { -seconds } else { seconds }) * 6, -1, 1)
  @pitch = mix(@pitch, slope, min(seconds * 5, 1))
  @stroke = shading.modulo(@stroke + (4 + @turn + speed * 1.3) * seconds, tau)
}
