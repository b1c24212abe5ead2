// The nutrients that hang in the water, as drifting specks.
import gpu
import graphics { RenderPass }
import shading { Quad, Vec2, fract, random, rgb, sin, smoothstep, vec2 }
import ../life/seabed
import ./light { Light }

// There is a speck for each unit in the water, up to this many.
const speck_count = 6000

pub data Speck { rank: F32, at: Vec2, luck: F32 }

pub fn scatter() -> gpu.Buffer<Speck> {
  gpu.Buffer.of(List.filled_by(speck_count, k => Speck {
    rank: F32(k),
    at: vec2(random(k * 3 + 7), random(k * 3 + 8)),
    luck: random(k * 3 + 9),
  }))
}

// By night the specks twinkle, and flare where the diver stirs them.
pub fn draw(edit pass: RenderPass, all: gpu.Buffer<Speck>, water: F32, diver: Vec2, light: Light) {
  pass.draw_quads(
    all,
    :add,
    speck => speck.quad(water, light),
    (pixel, speck) => {
      at = pixel.position_2d()
      twinkle = (sin(light.time * (0.5 + speck.luck) + speck.rank) * 0.5 + 0.5).powi(12)
      stirred = smoothstep(13, 3, (at - diver).length())
      glow = rgb(0.1, 0.8, 1) * (light.palette.night * (twinkle * 0.5 + stirred * 1.2))
      lit = light.palette.sun * (0.1 + light.shafts(at) * 1.2) + light.torch.beam(at) * 9
      (glow + lit).with_alpha(smoothstep(0.5, 0.1, (pixel.uv - 0.5).length()))
    },
  )
}

fn Speck.quad(self, water: F32, light: Light) -> Quad {
  surge = vec2(sin(light.time * 0.9 - @at.x * 14) * 0.004, sin(light.time * 0.3 + @rank) * 0.008)
  at = (@at + surge + vec2(0.002 + @luck * 0.004, -0.0007) * light.time).map(fract)
  radius = max(0.1 + @luck.powi(12) * 0.22, light.pixel) * smoothstep(0, 200, water - @rank)
  Quad.square(at * vec2(seabed.width, seabed.height), radius)
}
