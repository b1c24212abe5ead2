// Paints the snappers: yellow, with thin blue stripes and a forked tail.
import gpu
import graphics { Fragment, RenderPass }
import shading { Quad, Rgb, Rgba, Vec2, direction, rgb, saturate, sin, smoothstep, vec2 }
import ../life/seabed
import ../life/snapper { Snapper }
import ./light { Light }
import ./shadow { Shadow }

const yellow = rgb(1.2, 0.68, 0.008)
const gold = rgb(1.15, 0.52, 0.004)
const stripe_blue = rgb(0.12, 0.5, 0.95)

// A fish as the GPU gets it. `size` is half its length, and `fullness` runs from 0.0 to 1.0.
// `tone` makes some fish brighter than others.
pub data Figure {
  at: Vec2,
  foot_y: F32,
  size: F32,
  facing: F32,
  pitch: F32,
  stroke: F32,
  fullness: F32,
  tone: F32,
}

pub fn Figure.new(fish: Snapper, fullness: F32) -> Figure {
  foot_y = fish.foot().y
  Figure {
    at: fish.at,
    foot_y,
    size: (1.55 + shading.random(fish.id) * 0.45) * seabed.scale_at(foot_y),
    facing: fish.facing,
    pitch: fish.pitch,
    stroke: fish.stroke,
    fullness,
    tone: 0.65 + shading.random(fish.id + 999) * 0.6,
  }
}

pub fn Figure.shadow(self) -> Shadow {
  Shadow { at: vec2(@at.x, @foot_y), size: vec2(1.2, 0.4) * @size, darkness: 0.3 }
}

pub fn draw(edit pass: RenderPass, figures: [Figure], light: Light) {
  if figures.is_empty() { return }
  pass.draw_quads(
    gpu.Buffer.of(figures),
    :alpha,
    figure => figure.quad(),
    (pixel, figure) => figure.color_at(pixel, light),
  )
}

// The ring that marks a tagged fish. It's drawn over everything, so it shows through the coral.
pub fn draw_ring(edit pass: RenderPass, at: Vec2, light: Light) {
  radius = 2.8 + sin(light.time * 3) * 0.15
  pass.draw_quads(
    gpu.Buffer.of([at]),
    :alpha,
    center => Quad.square(center, radius + 1),
    (pixel, center) => {
      off_ring = ((pixel.position_2d() - center).length() - radius).abs()
      shading.gray(2.5 * light.coverage(off_ring - 0.12)).with_alpha(light.coverage(off_ring - 0.2))
    },
  )
}

// A fish looks shorter as it turns round, and its back stays on top whichever way it swims.
pub fn Figure.quad(self) -> Quad {
  side = if @facing < 0 { F32(-1) } else { F32(1) }
  forward = direction(@pitch) * vec2(side, 1) * @size
  Quad {
    center: @at,
    across: forward * (max(@facing.abs(), 0.3) * 1.05),
    down: forward.perpendicular() * (side * 0.55),
  }
}

// The pixel's place on the fish, where x runs from -1.0 at the tail to 1.0 at the snout and y runs
// down. A wave runs along the body as it swims.
pub fn Figure.place_of(self, pixel: Fragment) -> Vec2 {
  at = (pixel.uv * 2 - 1) * vec2(1.05, 0.55)
  tailward = smoothstep(0.4, -1, at.x)
  at + vec2(sin(@stroke * 2) * 0.05 - 0.04, sin(@stroke + at.x * 2.5) * 0.09) * tailward
}

// How far a place is outside a forked tail that spreads from x = `root` to the back of the quad.
pub fn outside_tail(at: Vec2, root: F32, spread: F32) -> F32 {
  edges = at.y.abs() - 0.06 - (root - at.x) * spread
  notch = -0.84 - at.y.abs() * 0.45 - at.x
  max(edges, notch)
}

fn Figure.color_at(self, pixel: Fragment, light: Light) -> Rgba? {
  at = @place_of(pixel)
  depth = half_depth(at.x)
  body = max(at.y.abs() - depth, max(at.x - 1, -0.7 - at.x))
  fins = min(outside_tail(at, -0.52, 0.62), (vec2(at.x * 0.7, at.y + 0.14).length() - 0.3))
  outside = min(body, fins)
  coverage = light.coverage(outside * @size)
  if coverage == 0 { return none }

  // `flank` runs from -1.0 on its back to 1.0 on its belly.
  flank = at.y / max(depth, 0.05)
  color = gold.mix(scales_at(at, flank, light.pixel / @size), light.coverage(body * @size))

  // A fish that's turning flashes, and one that has fed carries a glow home.
  sun = @tone * (0.85 - shading.clamp(flank, -1, 1) * 0.4) + (1 - @facing.abs()) * 0.9
  belly = smoothstep(0.5, 0.05, ((at - vec2(0.2, 0.12)) * vec2(0.8, 1.7)).length()) * @fullness
  glow = (color * 0.09 + rgb(1.3, 0.62, 0.06) * belly) * (0.15 + light.palette.night)
  lit = light.shade(color, sun, pixel.position_2d(), @foot_y + 12) + glow

  // A dark rim keeps each fish distinct in the thick of a school.
  rim = smoothstep(-0.07, 0.02, outside) * 0.7
  lit.mix(lit * rgb(0.3, 0.2, 0.2), rim).with_alpha(coverage)
}

fn half_depth(x: F32) -> F32 {
  along = saturate((1 - x) / 1.7)
  0.035 + sin(along.pow(0.72) * 3.05) * 0.3
}

// Stripes that are finer than a pixel would shimmer, so they fade out.
fn scales_at(at: Vec2, flank: F32, pixel: F32) -> Rgb {
  stripes = smoothstep(0.45, 0.9, sin(flank * 15 + 1)) * smoothstep(0.55, 0.35, flank.abs() - 0.25)
  clarity =
    smoothstep(0.12, 0.03, pixel) * smoothstep(-0.65, -0.4, at.x) * smoothstep(0.8, 0.6, at.x)
  skin =
    yellow.mix(rgb(1, 0.92, 0.6), smoothstep(0.35, 1, flank)).mix(stripe_blue, stripes * clarity)
  from_eye = (at - vec2(0.72, -0.055)).length()
  skin * (0.04 + smoothstep(0.055 - pixel * 0.4, 0.055 + pixel * 0.5, from_eye) * 0.96)
}
