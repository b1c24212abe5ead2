// The seagrass. Its blades stand tall where the Ledger's meadow is rich, and sink where it's
// grazed.
import gpu
import graphics { Fragment, Grid }
import shading { Quad, Rgba, Vec2, mix, noise, random, rgb, saturate, sin, smoothstep, vec2 }
import ../life/seabed
import ../rules/nutrients { Ledger }
import ./light { Light }

const blade_count = 26_000

// A patch with this many units looks as thick as grass can.
const lush: F32 = 19

// The blades with the least `vigor` are the first to go when the meadow thins.
pub data Blade { foot: Vec2, vigor: F32, lean: F32, hue: F32 }

// They run from far to near, and are closer together in the distance.
pub fn blades() -> gpu.Buffer<Blade> {
  gpu.Buffer.of(List.filled_by(blade_count, k => {
    nearness = (F32(k) / F32(blade_count)).pow(1.35)
    foot = vec2(
      random(k * 4) * (seabed.width + 6) - 3,
      mix(seabed.far_edge - 2, seabed.height + 6, nearness),
    )
    hue = noise(foot * vec2(0.06, 0.14)) * 0.65 + random(k * 4 + 3) * 0.35
    Blade { foot, vigor: random(k * 4 + 1), lean: random(k * 4 + 2) - 0.5, hue }
  }))
}

pub fn meadow_of(ledger: Ledger) -> Grid<F32> {
  var meadow = Grid.filled(seabed.patch_columns, seabed.patch_rows, F32(0))
  meadow.cells = gpu.Buffer.of(ledger.meadow.map(units => min(F32(units) / lush, 1)))
  meadow
}

// From 0.0 to 1.0. The lookup is jostled, to hide the patches' square corners.
pub fn thickness_at(meadow: Grid<F32>, at: Vec2) -> F32 {
  jostled = at + (vec2(noise(at * 0.25), noise(at * 0.25 + 40)) - 0.5) * vec2(5, 3)
  corner = vec2(0, seabed.far_edge)
  meadow.sample((jostled - corner) / (vec2(seabed.width, seabed.height) - corner), mix)
}

// Gusts of current roll across the meadow. This is how far they bend it, from about -1.0 to 1.0.
fn Blade.gust(self, time: F32) -> F32 {
  sin(time * 0.9 - @foot.x * 0.07 + @foot.y * 0.12 + @hue * 3) * 0.7
    + sin(time * 1.7 + @lean * 9) * 0.15
}

// The blades lean away from `wake`, which is under the diver.
pub fn Blade.quad(self, meadow: Grid<F32>, wake: Vec2, light: Light) -> Quad {
  push = (@foot.x - wake.x) * smoothstep(14, 0, seabed.distance(@foot, wake)) * 0.3
  thickness = thickness_at(meadow, @foot)
  presence = smoothstep(0, 0.15, thickness - (1 - @vigor) * 0.7)
  length = presence * (1.8 + thickness * (1.4 + @vigor * 3.2)) * seabed.scale_at(@foot.y)
  half = shading.direction(-1.35 + @lean * 0.7 + @gust(light.time) * 0.35 + push) * (length / 2)
  Quad { center: @foot + half, across: half, down: half.perpendicular() * 0.3 }
}

pub fn Blade.color_at(self, pixel: Fragment, light: Light) -> Rgba? {
  (along, gust) = (pixel.uv.x, @gust(light.time))
  across = pixel.uv.y * 2 - 1 + (gust * 0.6 + @lean + 0.2) * along * (1 - along) * 2
  half_width = 0.25 * (1 - along.powi(9))
  softness = light.pixel * 0.9
  coverage = smoothstep(softness, -softness, across.abs() - half_width)
  if coverage == 0 { return none }

  // A blade that's bent over catches more of the sun.
  color = rgb(0.02, 0.26, 0.12).mix(rgb(0.15, 0.46, 0.1), smoothstep(0.25, 0.8, @hue))
  exposure = along * (0.75 + gust * 0.3) * light.dapple(@foot)
  light.shade(color * (0.35 + along * 0.75), exposure, pixel.position_2d(), @foot.y)
    .with_alpha(coverage * saturate(along * 7))
}
