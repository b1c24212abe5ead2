// The last steps of a picture: bright things glow, and the light is fitted to the screen.
import graphics { Frame, Texture }
import shading { Rgb, Vec2, exp, vec2 }

const glow_height = 180

pub fn develop(take frame: Frame, scene: Texture) {
  width = (glow_height * frame.width / frame.height).clamp(1, 1024)
  across = frame.render_to_texture(width, glow_height, shading.transparent, (edit pass) => {
    pass.fill(pixel => blur(scene, pixel.uv, vec2(1 / F32(width), 0), floor: 0.9))
  })

  glow = frame.render_to_texture(width, glow_height, shading.transparent, (edit pass) => {
    pass.fill(pixel => blur(across, pixel.uv, vec2(0, 1 / F32(glow_height)), floor: 0))
  })

  frame.render_to_screen(shading.black, (edit pass) => pass.fill(pixel => {
    vignette = 1.1 - (pixel.uv - vec2(0.5, 0.5)).length_squared() * 0.75
    light =
      (pixel.sample(scene, pixel.uv).rgb() + pixel.sample(glow, pixel.uv).rgb() * 0.7) * vignette
    light.map(amount => (1 - exp(max(amount, 0) * -1.9)).pow(1.3))
  }))
}

// Blurs along one axis whatever is brighter than `floor`.
fn blur(picture: Texture, uv: Vec2, stride: Vec2, floor: F32 = 0) -> Rgb {
  var sum = shading.black
  for k in -6..=6 {
    sample = picture.sample(uv + stride * F32(k)).rgb()
    sum += (sample - shading.gray(floor)).max(shading.black) * exp(F32(k * k) / -14)
  }

  sum / 6.5
}
