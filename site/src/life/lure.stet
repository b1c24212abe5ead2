// How hunters answer the torch's light: which of them follow it, where they swim, and for how long.
import random { Rng }
import shading { Vec2, direction, vec2 }
import ./seabed
import ./snapper { Goal, Snapper }

// A hunter can be drawn to a held torch from this far.
const held_range: F32 = 18

// These two set how fast a hung torch grows a reef, and how much hunting time it costs.
const hung_range: F32 = 30
const circling_seconds: F32 = 3

// A fish this near to a hung torch is circling it, and is no longer on its way there.
const circling_radius: F32 = 8

// The light that hunters are drawn to. A hung torch is over `foot`, on the seabed.
pub type Lure = held(at: Vec2) | hung(at: Vec2, foot: Vec2)

// A hunter that's near the torchlight is soon drawn to it, and stays until it goes out, is carried
// too far off or has been circled for long enough. `lure` is none while there's no light.
pub fn heed_torch(edit fish: Snapper, lure: Lure?, seconds: F32, edit rng: Rng) {
  (light, range) = match lure {
    some(:held(at)) => (at, held_range)
    some(:hung(at, _)) if fish.circled < circling_seconds => (at, hung_range)
    else => {
      stop_following(edit fish)
      return
    }
  }

  distance = (light - fish.at).length()
  match fish.activity {
    :hunting(_, _) if distance < range and rng.chance(0.25) => fish.activity = :following
    :following if distance > range * 2 => stop_following(edit fish)

    // The way there counts for a little, so a fish gives up if the diver keeps it from the light.
    :following if lure is some(:hung(_, _)) =>
      fish.circled += seconds * (if distance < circling_radius { 1 } else { 0.2 })
    else => {}
  }
}

fn stop_following(edit fish: Snapper) {
  if fish.activity is :following {
    fish.activity = :hunting(seabed.keep_inside(fish.foot(), 2), 0)
  }
}

// Where a fish that's following the light would like to be.
pub fn Lure.place_for(self, fish: Snapper, time: F32) -> Goal {
  match self {
    :held(at) => place_in_torchlight(fish, at, time)
    :hung(at, foot) => place_round_hung_torch(fish, at, foot, time)
  }
}

// The fish wheel round the light, each in a ring of its own.
fn place_in_torchlight(fish: Snapper, lure: Vec2, time: F32) -> Goal {
  radius = 2 + fish.slot.length() * 11
  around = direction(fish.turn * 200 + time * 7 / radius)
  at = lure + around * vec2(1, 0.6) * radius
  altitude = max(4 + around.y * 2, seabed.far_edge + 10 - at.y)
  Goal { at, altitude, top_speed: 15 + fish.turn * 3, facing: -around.y }
}

// These rings are tight enough that each fish can see even the smallest rock under the torch.
fn place_round_hung_torch(fish: Snapper, torch: Vec2, foot: Vec2, time: F32) -> Goal {
  radius = 3 + fish.slot.length() * 3.5
  around = direction(fish.turn * 200 + time * 7 / radius)
  altitude = foot.y - torch.y + fish.slot.y * 2
  at = seabed.point_around(foot, around, radius) - vec2(0, altitude)
  Goal { at, altitude, top_speed: 15 + fish.turn * 3, facing: -around.y }
}
