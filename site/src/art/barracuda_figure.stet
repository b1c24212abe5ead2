// Paints the barracuda: long and silver, with dark bars and a jutting jaw.
import gpu
import graphics { Fragment, RenderPass }
import shading { Rgb, Rgba, Vec2, rgb, saturate, sin, smoothstep, vec2 }
import ../life/barracuda { Barracuda }
import ./fish { Figure }
import ./light { Light }

pub fn figure_of(barracuda: Barracuda) -> Figure {
  Figure {
    at: barracuda.at,
    foot_y: max(barracuda.at.y + 20, 52),
    size: 10.5 * barracuda.scale(),
    facing: barracuda.facing,
    pitch: barracuda.velocity.y.atan2(barracuda.velocity.x.abs() + 8),
    stroke: barracuda.stroke,
    fullness: 0,
    tone: 1,
  }
}

pub fn draw(edit pass: RenderPass, barracuda: Barracuda, light: Light) {
  pass.draw_quads(
    gpu.Buffer.of([figure_of(barracuda)]),
    :alpha,
    figure => figure.quad(),
    (pixel, figure) => color_at(figure, pixel, light),
  )
}

fn color_at(figure: Figure, pixel: Fragment, light: Light) -> Rgba {
  // It's far slimmer than a snapper, and holds itself stiffer.
  at = figure.place_of(pixel).mix((pixel.uv * 2 - 1) * vec2(1.05, 0.55), 0.6)
  depth = 0.012 + sin(saturate((1 - at.x) / 1.9).pow(0.75) * 3) * 0.115
  body = max(at.y.abs() - depth, max(at.x - 1, -0.82 - at.x))
  tail = fish.outside_tail(at * vec2(1, 1.5), -0.8, 1.3) / 1.5
  fins = min(outside_fin(at - vec2(0.12, 0)), outside_fin(vec2(at.x + 0.45, -at.y.abs() - 0.01)))
  color = rgb(0.02, 0.04, 0.06).mix(scales_at(at, at.y / depth), light.coverage(body * figure.size))
  sun = 0.9 + (1 - figure.facing.abs()) * 0.8
  light.shade(color, sun, pixel.position_2d(), figure.foot_y)
    .with_alpha(light.coverage(min(body, min(tail, fins)) * figure.size))
}

// A small swept-back triangle that stands above the origin.
fn outside_fin(at: Vec2) -> F32 {
  max(at.y, max(at.x * 0.7 - at.y - 0.16, -0.06 - at.x - at.y * 0.15))
}

fn scales_at(at: Vec2, flank: F32) -> Rgb {
  bars = smoothstep(0.2, 0.8, sin(at.x * 48 + flank * 1.5)) * smoothstep(0.3, -0.3, flank)
    * smoothstep(0.55, 0.45, at.x)
  mouth = smoothstep(0.011, 0.003, (at.y - 0.02 + (at.x - 0.75) * 0.09).abs())
    * smoothstep(0.7, 0.76, at.x)
  eye = smoothstep(0.026, 0.018, (at - vec2(0.7, -0.022)).length())
  rgb(0.06, 0.12, 0.18).mix(rgb(0.8, 0.85, 0.9), smoothstep(-0.9, 0.4, flank))
    * (1 - max(bars * 0.65, max(mouth, eye) * 0.95))
}
