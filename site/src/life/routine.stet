// A snapper's round: it shelters by day, files out at dusk, hunts alone, and goes home at dawn.
import math { tau }
import random { Rng }
import shading { Vec2, direction, fract, vec2 }
import ../rules/nutrients { patch_count }
import ./calendar { Phase }
import ./habitat { Habitat }
import ./lure { Lure }
import ./school { School, filing_speed, trail_length }
import ./seabed
import ./snapper { Activity, Goal, Snapper }

const hunting_altitude: F32 = 2.4
const hunting_stride: F32 = 17

// Each fish comes in and goes out at its own moment, in the order of their turns.
pub fn is_time_to_shelter(fish: Snapper, hour: F32) -> Bool {
  fish.turn * Phase.day.begins * 0.7 <= hour < Phase.dusk.begins + fish.turn * 0.14
}

pub fn goal_of(fish: Snapper, school: School, lure: Lure, time: F32) -> Goal {
  match fish.activity {
    :sheltering => school.resting_place(fish, time)
    :filing(distance) => school.place_on_trail(fish, distance)
    :hunting(spot, _) => Goal {
      at: spot - vec2(0, hunting_altitude),
      altitude: hunting_altitude,
      top_speed: 6.5 + fish.turn * 2,
      facing: fish.facing,
      pitch: 0.7,
    }
    :following => lure.place_for(fish, time)
  }
}

// Carries on with the night's outing. Returns true at the moment when the fish bites.
pub fn forage(
  edit fish: Snapper,
  habitat: Habitat,
  edit hunters: Hunters,
  seconds: F32,
  edit rng: Rng,
) -> Bool {
  match fish.activity {
    :sheltering => (fish.activity, fish.circled) = (:filing(0), 0)
    :filing(distance) if distance < trail_length * (0.6 + fract(fish.turn * 91) * 0.4) =>
      fish.activity = :filing(distance + filing_speed * seconds)
    :filing(_) => fish.activity = next_hunt(fish, habitat, edit hunters, edit rng)
    :hunting(spot, patience) if patience > 0 => {
      has_arrived = (fish.foot() - spot).length() < 2
      fish.activity = :hunting(spot, patience - seconds * (if has_arrived { 1 } else { 0.2 }))
    }
    :hunting(_, _) => {
      fish.activity = next_hunt(fish, habitat, edit hunters, edit rng)
      return true
    }
    :following => return rng.chance(F64(seconds) * 0.15)
  }

  false
}

// How many fish are hunting in each patch, or are on their way to it.
pub data Hunters { counts: List<Int> }

pub fn Hunters.among(snappers: [Snapper]) -> Hunters {
  var counts = List.filled(patch_count, 0)
  for fish in snappers {
    if fish.activity is :hunting(spot, _) { counts[seabed.patch_at(spot)] += 1 }
  }

  Hunters { counts }
}

// It looks at a few spots nearby, and makes for one with thick grass and nobody else in it.
fn next_hunt(fish: Snapper, habitat: Habitat, edit hunters: Hunters, edit rng: Rng) -> Activity {
  spots = List.filled_by(4, _ => spot_near(fish.foot(), edit rng))
  best = spots.max_by(spot => habitat.grass_at(spot) - 14 * hunters.counts[seabed.patch_at(spot)])
    else panic("there are always four spots")
  hunters.counts[seabed.patch_at(best)] += 1
  :hunting(best, 1.2 + F32(rng.float()) * 1.6)
}

// A spot that would lie beyond the seabed's edge is mirrored back, or fish would line up there.
fn spot_near(at: Vec2, edit rng: Rng) -> Vec2 {
  (angle, reach) = rng.float32_pair()
  spot = seabed.point_around(at, direction(angle * tau), hunting_stride * (0.5 + reach))
  seabed.keep_inside(spot, 2) * 2 - spot
}
