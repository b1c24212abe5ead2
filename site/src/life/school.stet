// The fish of one shelter as a body: how they pack by day, and the trails that they leave by.
import shading { Vec2, direction, sin, sqrt, vec2 }
import ./seabed
import ./shelter { Shelter }
import ./snapper { Goal, Snapper }

pub const trail_length: F32 = 58
pub const filing_speed: F32 = 11

// An intruder can push the fish of a small school this far from its center, before that's scaled
// for its distance.
const widest_parting = vec2(21, 11)

// `size` is the half width and half height of the pack, which hovers `altitude` above `foot`.
// `trails` has the far ends of tonight's two trails.
pub data School { foot: Vec2, altitude: F32, size: Vec2, trails: [Vec2; 2] }

pub fn School.new(place: Shelter, coral: Size, residents: Size, day: Int) -> School {
  size = vec2(1.55, 0.6) * ((0.8 + sqrt(F32(residents))) * place.scale())
  School {
    foot: place.at,
    altitude: place.radius(coral) * 0.16 + size.y + 1.5 * place.scale(),
    size,
    trails: [trail_end(place, day, 0), trail_end(place, day, 1)],
  }
}

// The trails swing round from night to night, which spreads the grazing. A bearing that would lead
// out of the lagoon is passed over.
fn trail_end(place: Shelter, day: Int, trail: Int) -> Vec2 {
  var bearing = F32((day + place.id * 5) % 64) * 2.4 + F32(trail) * 2.6, end = place.at
  for _ in 0..12 {
    end = seabed.point_around(place.at, direction(bearing), trail_length)
    if (seabed.keep_inside(end, 4) - end).length() < 3 { break }
    bearing += 0.55
  }

  seabed.keep_inside(end, 4)
}

pub fn School.center(self) -> Vec2 { @foot - vec2(0, @altitude) }

// Whether one of its fish has come in, and is resting over the coral.
pub fn School.holds(self, fish: Snapper) -> Bool {
  fish.activity is :sheltering and ((fish.at - @center()) / (@size + 4)).length() < 1.3
}

// Whether one of its fish has come in, even if an intruder keeps it from the coral.
pub fn School.has_at_home(self, fish: Snapper) -> Bool {
  parting = widest_parting * seabed.scale_at(@foot.y)
  @holds(fish) or (fish.activity is :sheltering and ((fish.at - @center()) / parting).length() < 1)
}

// The pack breathes and sways. It faces into the surge, and when that turns, a wave of turning runs
// through it.
pub fn School.resting_place(self, fish: Snapper, time: F32) -> Goal {
  rhythm = time * 0.5 + @foot.x
  sway = vec2(sin(rhythm * 0.8 + fish.slot.y * 1.5), sin(rhythm + fish.slot.x * 2.5) * 1.6) * 0.1
  fidget = direction(time * (0.4 + fish.turn) + F32(fish.id)) * 0.3
  at = @center() + (fish.slot + sway) * @size + fidget

  // Some fish lie behind the coral, some among its branches and some in front.
  nearness = (shading.fract(fish.turn * 37) - 0.3) * @size.x * 0.45
  Goal {
    at,
    altitude: @foot.y + nearness - at.y,
    top_speed: 11 + fish.turn * 3,
    facing: sin(rhythm * 0.3 + fish.slot.x * 0.25),
    pitch: sin(rhythm + fish.slot.x * 2.5 + 1.6) * 0.16,
  }
}

// Every fish on a trail follows the same winding line, so they go in file.
pub fn School.place_on_trail(self, fish: Snapper, distance: F32) -> Goal {
  (end, along) = (@trails[fish.id % 2], distance / trail_length)
  bend = (end - @foot).perpendicular() * (sin(along * 6.5 + end.x) * along * 0.11)
  altitude = shading.mix(@altitude, 3, along)
  Goal {
    at: @foot.mix(end, along) + bend + fish.slot * 1.1 - vec2(0, altitude),
    altitude,
    top_speed: filing_speed * 1.5,
    facing: end.x - @foot.x,
  }
}
