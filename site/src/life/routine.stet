// A snapper's round: it shelters by day, files out at dusk, hunts alone, and goes home at dawn.
import math { tau }
import random { Rng }
import shading { Vec2, direction, fract, vec2 }
import ../rules/nutrients { patch_count }
import ./calendar { Phase }
import ./habitat { Habitat }
import ./school { School, filing_speed, trail_length }
import ./seabed
import ./snapper { Activity, Goal, Snapper }

const hunting_altitude: F32 = 2.4
const torch_reach: F32 = 18
const hunting_stride: F32 = 17

// These two set how fast a hung torch grows a reef, and how much hunting time it costs.
const hung_torch_reach: F32 = 30
const circling_seconds: F32 = 3

// The light that hunters are drawn to. A hung torch is over `foot`, on the seabed.
pub type Lure = held(at: Vec2) | hung(at: Vec2, foot: Vec2)

// Each fish comes in and goes out at its own moment, in the order of their turns.
pub fn is_time_to_shelter(fish: Snapper, hour: F32) -> Bool {
  fish.turn * Phase.day.begins * 0.7 <= hour < Phase.dusk.begins + fish.turn * 0.14
}

pub fn goal_of(fish: Snapper, school: School, lure: Lure, time: F32) -> Goal {
  match fish.activity {
    :sheltering => school.resting_place(fish, time)
    :filing(distance) => school.place_on_trail(fish, distance)
    :hunting(spot, _) => Goal {
      at: spot - vec2(0, hunting_altitude),
      altitude: hunting_altitude,
      top_speed: 6.5 + fish.turn * 2,
      facing: fish.facing,
      pitch: 0.7,
    }
    :following => match lure {
      :held(at) => place_in_torchlight(fish, at, time)
      :hung(at, foot) => place_round_hung_torch(fish, at, foot, time)
    }
  }
}

// The fish wheel round the light, each in a ring of its own.
fn place_in_torchlight(fish: Snapper, lure: Vec2, time: F32) -> Goal {
  radius = 2 + fish.slot.length() * 11
  around = direction(fish.turn * 200 + time * 7 / radius)
  at = lure + around * vec2(1, 0.6) * radius
  altitude = max(4 + around.y * 2, seabed.far_edge + 10 - at.y)
  Goal { at, altitude, top_speed: 15 + fish.turn * 3, facing: -around.y }
}

// These rings are tight enough that each fish can see even the smallest rock under the torch.
fn place_round_hung_torch(fish: Snapper, torch: Vec2, foot: Vec2, time: F32) -> Goal {
  radius = 3 + fish.slot.length() * 3.5
  around = direction(fish.turn * 200 + time * 7 / radius)
  altitude = foot.y - torch.y + fish.slot.y * 2
  at = seabed.point_around(foot, around, radius) - vec2(0, altitude)
  Goal { at, altitude, top_speed: 15 + fish.turn * 3, facing: -around.y }
}

// A hunter that's near the torchlight is soon drawn to it, and stays until it goes out, is carried
// too far off or has been circled for long enough. `lure` is none while there's no light.
pub fn heed_torch(edit fish: Snapper, lure: Lure?, seconds: F32, edit rng: Rng) {
  (distance, reach) = match lure {
    some(:held(at)) => ((at - fish.at).length(), torch_reach)
    some(:hung(at, _)) if fish.circled < circling_seconds =>
      ((at - fish.at).length(), hung_torch_reach)

    // A light that's out, or that it has finished circling, might as well be across the lagoon.
    else => (seabed.width, torch_reach)
  }

  match fish.activity {
    :hunting(_, _) if distance < reach and rng.chance(0.25) => fish.activity = :following
    :following if distance > reach * 2 =>
      fish.activity = :hunting(seabed.keep_inside(fish.foot(), 2), 0)

    // The way there counts for a little, so a fish gives up if the diver keeps it from the light.
    :following if lure is some(:hung(_, _)) =>
      fish.circled += seconds * (if distance < 8 { 1 } else { 0.2 })
    else => {}
  }
}

// Carries on with the night's outing. Returns true at the moment when the fish bites.
pub fn forage(
  edit fish: Snapper,
  habitat: Habitat,
  edit hunters: Hunters,
  seconds: F32,
  edit rng: Rng,
) -> Bool {
  match fish.activity {
    :sheltering => (fish.activity, fish.circled) = (:filing(0), 0)
    :filing(distance) if distance < trail_length * (0.6 + fract(fish.turn * 91) * 0.4) =>
      fish.activity = :filing(distance + filing_speed * seconds)
    :filing(_) => fish.activity = next_hunt(fish, habitat, edit hunters, edit rng)
    :hunting(spot, patience) if patience > 0 => {
      has_arrived = (fish.foot() - spot).length() < 2
      fish.activity = :hunting(spot, patience - seconds * (if has_arrived { 1 } else { 0.2 }))
    }
    :hunting(_, _) => {
      fish.activity = next_hunt(fish, habitat, edit hunters, edit rng)
      return true
    }
    :following => return rng.chance(F64(seconds) * 0.15)
  }

  false
}

// How many fish are hunting in each patch, or are on their way to it.
pub data Hunters { counts: List<Int> }

pub fn Hunters.among(snappers: [Snapper]) -> Hunters {
  var counts = List.filled(patch_count, 0)
  for fish in snappers {
    if fish.activity is :hunting(spot, _) { counts[seabed.patch_at(spot)] += 1 }
  }

  Hunters { counts }
}

// It looks at a few spots nearby, and makes for one with thick grass and nobody else in it.
fn next_hunt(fish: Snapper, habitat: Habitat, edit hunters: Hunters, edit rng: Rng) -> Activity {
  spots = List.filled_by(4, _ => spot_near(fish.foot(), edit rng))
  best = spots.max_by(spot => habitat.grass_at(spot) - 14 * hunters.counts[seabed.patch_at(spot)])
    else panic("there are always four spots")
  hunters.counts[seabed.patch_at(best)] += 1
  :hunting(best, 1.2 + F32(rng.float()) * 1.6)
}

// A spot that would lie beyond the seabed's edge is mirrored back, or fish would line up there.
fn spot_near(at: Vec2, edit rng: Rng) -> Vec2 {
  (angle, reach) = rng.float32_pair()
  spot = seabed.point_around(at, direction(angle * tau), hunting_stride * (0.5 + reach))
  seabed.keep_inside(spot, 2) * 2 - spot
}
