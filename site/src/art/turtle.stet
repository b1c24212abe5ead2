// A green turtle that rows by in the distance. It's only scenery, and has no state, since the time
// alone says where it is.
import gpu
import graphics { RenderPass }
import shading { Quad, Rgb, Rgba, Vec2, direction, modulo, noise, rgb, sin, smoothstep, vec2 }
import ./light { Light }
import ./limb { Limb, sun_on }

const crossing_seconds: F32 = 120
const size: F32 = 0.95

// It's shaded as though it stood this far down the seabed, which makes it hazy.
const distance: F32 = 49

const hide = rgb(0.3, 0.36, 0.2)

fn place_at(time: F32) -> Vec2 {
  along = modulo(time + 36, crossing_seconds) / crossing_seconds
  vec2(235 - along * 300 + sin(time * 1.3) * 0.5, 22 + sin(along * 9) * 3.5)
}

pub fn draw(edit pass: RenderPass, light: Light) {
  pass.draw_quads(
    gpu.Buffer.of([place_at(light.time)]),
    :alpha,
    center => Quad.square(center, 8 * size),
    (pixel, center) => color_at(pixel.position_2d(), center, light),
  )
}

// The parts are laid over each other from far to near, in units where x runs toward the head.
fn color_at(at: Vec2, center: Vec2, light: Light) -> Rgba {
  stroke = light.time * 1.3
  local = ((at - center) * vec2(-1, 1) / size).rotate(direction(sin(stroke) * 0.05 + 0.08))
  neck = Limb { from: vec2(3, 0.2), to: vec2(5.2, -0.1), from_radius: 0.65, to_radius: 0.78 }
  leg = Limb {
    from: vec2(-3, 0.5),
    to: vec2(-5, 1 + sin(stroke) * 0.3),
    from_radius: 0.6,
    to_radius: 0.25,
  }

  parts = [
    flipper(local, stroke - 0.5, hide * 0.4),
    fleshy(leg, local, hide),
    fleshy(neck, local, hide * smoothstep(0.1, 0.2, (local - vec2(5.35, -0.3)).length())),
    shell(local),
    flipper(local, stroke, hide),
  ]

  var color = shading.black, alpha: F32 = 0
  for part in parts {
    coverage = light.coverage(part.outside * size)
    alpha += (1 - alpha) * coverage
    color = color.mix(part.color, coverage / max(alpha, 0.001))
  }

  light.shade(color, 1.2, at, distance).with_alpha(alpha)
}

data Patch { color: Rgb, outside: F32 }

fn fleshy(limb: Limb, at: Vec2, color: Rgb) -> Patch {
  skin = limb.skin_at(at)
  Patch {
    color: color * (0.2 + sun_on(skin.bulge) * (0.5 + noise(at * 3) * 0.7)),
    outside: skin.outside,
  }
}

fn flipper(at: Vec2, stroke: F32, color: Rgb) -> Patch {
  shoulder = vec2(2.3, 0.6)
  wrist = shoulder + vec2(-0.2, 0.6 + sin(stroke) * 1.7)
  tip = wrist + vec2(-2.8, 0.4 + sin(stroke - 0.8) * 2.4)
  arm = fleshy(Limb { from: shoulder, to: wrist, from_radius: 0.55, to_radius: 0.72 }, at, color)
  hand = fleshy(Limb { from: wrist, to: tip, from_radius: 0.72, to_radius: 0.12 }, at, color)
  if arm.outside < hand.outside { arm } else { hand }
}

fn shell(at: Vec2) -> Patch {
  bulge = vec2(
    at.x / 3.9,
    if at.y < 0.2 { (at.y - 0.2) / (2.1 + at.x * 0.12) } else { (at.y - 0.2) / 1.1 },
  )
  seams = min(sin(at.x * 1.9 + sin(at.y * 2.5) * 0.6).abs(), (bulge.y + 0.5).abs() * 5)
  back = rgb(0.2, 0.13, 0.04) * (0.3 + smoothstep(0.05, 0.4, seams) * (0.5 + sun_on(bulge)))
  Patch {
    color: back.mix(hide * 1.2, smoothstep(0.2, 0.35, at.y)),
    outside: (bulge.length() - 1) * 1.6,
  }
}
