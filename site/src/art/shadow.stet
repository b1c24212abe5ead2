// Soft shadows on the seabed, which show how high things float above it.
import graphics { Fragment }
import shading { Quad, Rgb, Vec2, rgb, smoothstep }
import ./light

// `darkness` runs from 0.0 to 1.0.
pub data Shadow { at: Vec2, size: Vec2, darkness: F32 }

pub fn Shadow.quad(self) -> Quad { Quad.rectangle(@at, @size * 2, 0) }

pub fn Shadow.tint_at(self, pixel: Fragment) -> Rgb {
  depth = smoothstep(0.5, 0.2, (pixel.uv - 0.5).length()) * @darkness * light.clarity(@at.y)
  shading.white.mix(rgb(0.06, 0.14, 0.26), depth)
}
