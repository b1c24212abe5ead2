// One visit to the lagoon: it joins the viewer's controls to the diver, the clock and the camera.
import shading { Vec2 }
import ./art/camera { Camera }
import ./life/lagoon { Lagoon }

const close_zoom: F32 = 2.3

// `touch` is a point in the window that has been pressed since the last frame, or still is.
// `heading` comes from the keys that are held.
pub data Controls {
  touch: Vec2? = none,
  heading: Vec2 = Vec2.zero(),
  is_close: Bool = false,
  is_torch_on: Bool = false,
}

// `time` is in real seconds.
pub data Dive { lagoon: Lagoon, camera: Camera, time: F32 = 0 }

pub fn Dive.new(seed: Int) -> Dive {
  lagoon = Lagoon(seed)
  Dive { camera: Camera { center: lagoon.diver.at }, lagoon }
}

pub fn Dive.advance(edit self, controls: Controls, seconds: F32) {
  // An F32 would be too coarse to count hours of seconds.
  @time = shading.modulo(@time + seconds, 8000)
  @steer(controls)
  @lagoon.diver.swim(seconds)
  @lagoon.run(seconds)
  @camera.glide(@lagoon.diver.at, if controls.is_close { close_zoom } else { 1 }, seconds)
}

fn Dive.steer(edit self, controls: Controls) {
  edit diver = @lagoon.diver
  diver.is_torch_on = controls.is_torch_on
  if controls.touch is some(point) { diver.head_for(@camera.from_window(point)) }
  if controls.heading.normalize() is some(heading) { diver.head_for(diver.at + heading * 12) }
}
