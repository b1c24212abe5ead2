// The page: it runs the lagoon, and draws it on each frame.
import browser
import gpu
import graphics
import shading { vec2 }
import ./art/camera
import ./art/scene { Scene }
import ./life/lagoon { Lagoon }

var screen: HTMLCanvasElement? = none
var has_gpu: Bool? = none

// A browser may take its GPU away, as after a long sleep, and then have none for a while.
task find_gpu {
  loop {
    @has_gpu = await gpu.start()
    if @has_gpu == true {
      await gpu.lost()
      @has_gpu = none
    }

    await sleep(2s)
  }
}

task play {
  run while @has_gpu == true and @screen is some(canvas)

  scene = Scene()
  var lagoon = Lagoon(1), time: F32 = 0
  var last_frame = await Window.next_frame()
  loop {
    now = await Window.next_frame()

    // A hidden tab gets no frames, so the gap is limited.
    seconds = F32(min(now - last_frame, 250.0) / 1000.0)
    last_frame = now
    time += seconds
    lagoon.run(seconds)
    graphics.resize_to_display(canvas)
    aspect = F32(canvas.width) / F32(max(canvas.height, 1))
    scene.draw(canvas, lagoon, camera.view_around(vec2(100, 70), aspect), time)
  }
}

view Page() {
  <main>
    <canvas role="img" aria-label="A lagoon" on.mount={@screen = element}></canvas>
    if @has_gpu == false { <p>"This page needs WebGPU."</p> }
  </main>
}
