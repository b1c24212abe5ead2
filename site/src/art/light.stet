// The light in the water. Everything is colored by it, which makes the parts look like one place.
import shading { Rgb, Vec2, mix, noise, rgb, smoothstep, vec2 }
import ../life/seabed

// `sun` falls from above, and is the moon by night. `sky` comes from all round. `shallows` and
// `depths` are the colors of open water, near the surface and near the seabed.
pub data Palette { sun: Rgb, sky: Rgb, shallows: Rgb, depths: Rgb, night: F32 }
pub Palette is vector

const dawn = Palette {
  sun: rgb(0.8, 0.45, 0.42),
  sky: rgb(0.08, 0.2, 0.4),
  shallows: rgb(0.5, 0.2, 0.45),
  depths: rgb(0.015, 0.09, 0.3),
  night: 0.2,
}

const noon = Palette {
  sun: rgb(0.72, 0.8, 0.7),
  sky: rgb(0.1, 0.3, 0.46),
  shallows: rgb(0.04, 0.48, 0.74),
  depths: rgb(0.006, 0.17, 0.36),
  night: 0,
}

const dusk = Palette {
  sun: rgb(1.15, 0.58, 0.24),
  sky: rgb(0.13, 0.22, 0.36),
  shallows: rgb(0.8, 0.3, 0.13),
  depths: rgb(0.015, 0.09, 0.25),
  night: 0.15,
}

const midnight = Palette {
  sun: rgb(0.09, 0.17, 0.33),
  sky: rgb(0.025, 0.055, 0.15),
  shallows: rgb(0.016, 0.055, 0.19),
  depths: rgb(0.004, 0.016, 0.07),
  night: 1,
}

pub fn palette_at(hour: F32) -> Palette {
  // Dawn begins to show a little before midnight's end, so the day is shifted to start there.
  shifted = shading.fract(hour + 0.04)
  var palette = midnight
  palette += (dawn - palette) * smoothstep(0, 0.08, shifted)
  palette += (noon - palette) * smoothstep(0.09, 0.19, shifted)
  palette += (dusk - palette) * smoothstep(0.47, 0.57, shifted)
  palette + (midnight - palette) * smoothstep(0.6, 0.7, shifted)
}

// `time` is in real seconds, so the water sways at one pace however fast the days go. `pixel` is
// the width of a pixel in the lagoon's units, and `sun_x` is where the sun stands over the surface.
pub data Light { palette: Palette, time: F32, pixel: F32, sun_x: F32, torch: Torch }

// The torch shines from `at` onto `lure`. A hung one has no aim, so those are the same. `power`
// runs from 0.0 to 1.0.
pub data Torch { at: Vec2, lure: Vec2, power: F32, is_hung: Bool }

const torchlight = rgb(1, 0.86, 0.6)

// The light in the water, which is a halo round a hung torch and a cone from a held one.
pub fn Torch.beam(self, at: Vec2) -> Rgb {
  offset = at - @at
  glow = if @is_hung { smoothstep(22, 0, offset.length()) * 0.5 } else { @cone(offset) }
  torchlight
    * (@power * (glow * 2.2 / (offset.length() + 3) + 0.25 / (offset.length_squared() + 0.1)))
}

fn Torch.cone(self, offset: Vec2) -> F32 {
  aim = (@lure - @at).normalize_or_zero()
  smoothstep(0.84, 0.98, offset.normalize_or_zero().dot(aim)) * smoothstep(42, 4, offset.length())
}

// The light that it casts on things.
fn Torch.pool(self, at: Vec2) -> Rgb {
  torchlight * (@power * 0.75 * smoothstep(24, 3, ((at - @lure) * vec2(1, 1.5)).length()))
}

// How much of a pixel a shape covers, when its edge is `outside` away. That's negative inside it.
pub fn Light.coverage(self, outside: F32) -> F32 {
  smoothstep(@pixel * 0.7, @pixel * -0.7, outside)
}

pub fn Light.open_water(self, at: Vec2) -> Rgb {
  glare = shading.exp(-(vec2(at.x - @sun_x, at.y * 2.6).length() / 50))
  @palette.depths.mix(@palette.shallows, smoothstep(48, -8, at.y).powi(2) * 0.8)
    + @palette.shallows * (glare * 0.4)
}

// Broad patches of sun and shade drift over everything.
pub fn Light.dapple(self, at: Vec2) -> F32 {
  0.55 + noise(at * vec2(0.07, 0.13) + vec2(@time * 0.22, @time * 0.1)) * 0.9
}

// How a surface looks when `exposure` of the sun reaches it. `foot_y` is where it stands on the
// seabed, which says how much water it's seen through.
pub fn Light.shade(self, color: Rgb, exposure: F32, at: Vec2, foot_y: F32) -> Rgb {
  lit = color * (@palette.sky + @palette.sun * exposure + @torch.pool(at))
  @open_water(at).mix(lit, clarity(foot_y))
}

pub fn clarity(foot_y: F32) -> F32 {
  0.96 * (1 - shading.exp(-(max(foot_y - seabed.far_edge + 7, 0) / 24).pow(1.4)))
}

// The slanting shafts of light, from 0.0 to about 1.0.
pub fn Light.shafts(self, at: Vec2) -> F32 {
  slant = (at.x - @sun_x) / (at.y + 90)
  beams = noise(vec2(slant * 9, @time * 0.16)) * noise(vec2(slant * 27 + 40, @time * 0.35))
  beams * beams * smoothstep(78, 0, at.y) * mix(0.25, 1.6, smoothstep(1.1, 0, slant.abs()))
}

test "night is darker than day but isn't black, and dusk is warmer than either" {
  (day, evening, night) = (palette_at(0.3), palette_at(0.54), palette_at(0.8))
  expect 0.1 < night.sun.g < day.sun.g / 4
  expect evening.sun.r > evening.sun.b * 3 and day.sun.r < day.sun.b * 1.5
}
