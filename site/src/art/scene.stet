// Draws the lagoon, from far to near.
import browser
import gpu
import graphics { Frame, RenderPass }
import math
import shading { Camera2d }
import ../life/lagoon { Lagoon }
import ../life/seabed
import ./backdrop
import ./film
import ./grass { Blade }
import ./light { Light }

// What's kept on the GPU from frame to frame. It can all be made again if the GPU is lost.
pub type Scene { blades: gpu.Buffer<Blade> }

pub fn Scene.new() -> Scene { Scene { blades: grass.blades() } }

// `time` is in real seconds.
pub fn Scene.draw(self, canvas: HTMLCanvasElement, lagoon: Lagoon, view: Camera2d, time: F32) {
  var frame = Frame(canvas)
  hour = lagoon.calendar.hour
  lighting = Light {
    palette: light.palette_at(hour),
    time,
    pixel: view.size.y / F32(frame.height),
    sun_x: seabed.width * (0.5 - shading.cos((hour - 0.04) * math.tau) * 0.25),
  }

  picture = frame.render_to_texture(frame.width, frame.height, shading.transparent, (edit pass) => {
    pass.camera = view
    @draw_seabed(edit pass, lagoon, lighting)
    draw_shafts(edit pass, lighting)
  })

  film.develop(frame, picture)
}

fn Scene.draw_seabed(self, edit pass: RenderPass, lagoon: Lagoon, lighting: Light) {
  meadow = grass.meadow_of(lagoon.habitat.ledger)
  pass.fill(pixel => {
    at = pixel.position_2d()
    backdrop.color_at(at, grass.thickness_at(meadow, at), lighting)
  })

  pass.draw_quads(
    @blades,
    :alpha,
    blade => blade.quad(meadow, lighting),
    (pixel, blade) => blade.color_at(pixel, lighting),
  )
}

fn draw_shafts(edit pass: RenderPass, lighting: Light) {
  color = lighting.palette.sun * 0.3 + lighting.palette.shallows * 0.3
  pass.fill_with_alpha(:add, pixel => color.with_alpha(lighting.shafts(pixel.position_2d())))
}
