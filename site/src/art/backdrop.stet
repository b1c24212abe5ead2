// What lies behind everything: the underside of the waves, open water, and the sand.
import shading { Rgb, Vec2, direction, floor, noise, random, rgb, sin, smoothstep, vec2 }
import ../life/seabed
import ./light { Light }

const sand = rgb(0.66, 0.68, 0.48)
const turf = rgb(0.02, 0.1, 0.05)

// `grass` is how thick the meadow is at this point, from 0.0 to 1.0.
pub fn color_at(at: Vec2, grass: F32, light: Light) -> Rgb {
  ground = if at.y > seabed.far_edge - 7 {
    seabed_at(at, grass, light)
  } else {
    light.open_water(at)
  }

  ground * (1 - far_reefs_at(at, light)) + surface_at(at, light)
}

// Two ranges of reefs loom through the haze. This is how much they darken the water.
fn far_reefs_at(at: Vec2, light: Light) -> F32 {
  var shadow: F32 = 0
  for range in 0..2 {
    (x, foot) = (at.x + F32(range) * 310, 31 + F32(range) * 4)
    ridge = smoothstep(0.3, 0.9, noise(vec2(x * 0.035, 2.5))) * 13
    knobs = noise(vec2(x, at.y) * 0.3) * 3 + noise(vec2(x, at.y * 0.6) * 0.95) * 1.6
    outside = foot - ridge * (0.7 + knobs * 0.12) + 2.5 - knobs - at.y
    shadow += light.coverage(outside * 0.15) * smoothstep(foot + 5, foot - 8, at.y) * 0.2
  }

  shadow
}

fn seabed_at(at: Vec2, grass: F32, light: Light) -> Rgb {
  scale = seabed.scale_at(at.y)
  flat = vec2((at.x - seabed.width / 2) / scale, -190 / scale)
  ripples = sin(flat.y * 2.1 + flat.x * 0.5 + noise(flat * 0.16) * 9)
  grain = noise(flat * 3.5) * 0.12 + noise(flat * 0.1) * 0.25
  color = (sand * (0.72 + grain + ripples * 0.07)).mix(turf, smoothstep(0.25, 0.9, grass) * 0.95)
  shimmer = caustics(flat * 0.13, light.time) * noise(flat * 0.06 + light.time * 0.2) * 1.7
  light.shade(color, (0.55 + shimmer) * light.dapple(at), at, at.y)
}

fn surface_at(at: Vec2, light: Light) -> Rgb {
  if at.y > 22 { return shading.black }
  distance = 30 / (27 - at.y)
  flat = vec2(at.x - seabed.width / 2, 75) * distance
  swell = noise(flat * 0.05 + vec2(light.time * 0.15, 0))
  glare = shading.exp(-(vec2(at.x - light.sun_x, at.y * 3).length() / 22))
  glints = caustics(flat * 0.075, light.time * 1.3) * (0.3 + swell)
  (light.palette.shallows * (glints * 0.5) + light.palette.sun * (glare * (0.35 + glints * 2)))
    * smoothstep(22, 0, at.y).powi(2)
}

// Waves focus the sun into a net of bright lines. It's drawn as the borders between the cells
// around points that wander, and runs from 0.0 to 1.0.
fn caustics(place: Vec2, time: F32) -> F32 {
  at = place + vec2(sin(place.y * 2.3 + time * 0.7), sin(place.x * 2.1 - time * 0.6)) * 0.2
  var nearest: F32 = 9, second: F32 = 9
  for k in 0..9 {
    cell = at.map(floor) + vec2(F32(k % 3 - 1), F32(k / 3 - 1))
    luck = random((cell.x + cell.y * 131).to_int_clamped(-1_000_000, 1_000_000))
    point = cell + 0.5 + direction(luck * 60 + time * (0.4 + luck * 0.6)) * 0.38
    distance = (point - at).length()
    second = min(second, max(nearest, distance))
    nearest = min(nearest, distance)
  }

  shading.exp((nearest - second) * 9) * (0.3 + nearest * nearest * 1.8)
}
