// One visit to the lagoon: it joins the viewer's controls to the diver, the clock and the camera.
import math { tau }
import shading { Vec2, cos, smoothstep, vec2 }
import ./art/camera { Camera }
import ./art/light { Light, Torch }
import ./art/motes { Motes }
import ./chronicle { Chronicle }
import ./life/diver { Diver }
import ./life/habitat { Refusal }
import ./life/lagoon { Lagoon }
import ./life/seabed
import ./life/shelter { Shelter }
import ./rules/nutrients { FishId }

const close_zoom: F32 = 2.3

// A click that comes this soon after one that took a cairn is the rest of a double click.
const double_click_milliseconds = 500.0

// `rate` is how many of the lagoon's seconds pass in a real one. The diver always swims in real
// time.
pub table Pace | label: Str | rate: F32 {
  paused       | "Pause"    | 0
  natural      | "Natural"  | 1
  quick        | "Days"     | 4
  months       | "Months"   | 24
}

// `touch` is a point in the window that has been pressed since the last frame, or still is.
// `heading` comes from the keys that are held.
pub data Controls {
  touch: Vec2? = none,
  heading: Vec2 = Vec2.zero(),
  is_close: Bool = false,
  is_torch_on: Bool = false,
  pace: Pace = :natural,
}

// A click on the logbook's button, with the cairn that the button named as it went down. The times
// are real ones, in milliseconds.
pub data TakeBackClick { cairn: Shelter, began: F64, ended: F64 }

// `time` is in real seconds. `steadiness` rises to 1.0 while months go by, and evens out the light
// so that day and night don't flash. `last_taking` is the latest click that took a cairn.
pub data Dive {
  lagoon: Lagoon,
  camera: Camera,
  chronicle: Chronicle,
  motes: Motes = Motes(),
  time: F32 = 0,
  steadiness: F32 = 0,
  tagged: FishId? = none,
  last_taking: TakeBackClick? = none,
}

pub fn Dive.new(seed: Int) -> Dive {
  lagoon = Lagoon(seed)
  Dive { camera: Camera { center: gaze_of(lagoon.diver) }, chronicle: Chronicle(lagoon), lagoon }
}

// Few windows can show the whole lagoon, and the seabed ahead of the diver matters most.
fn gaze_of(diver: Diver) -> Vec2 { diver.at + vec2(diver.facing * 11, 30) }

pub fn Dive.advance(edit self, controls: Controls, seconds: F32) {
  // An F32 would be too coarse to count hours of seconds.
  @time = shading.modulo(@time + seconds, 3600)
  @steer(controls)
  @lagoon.diver.swim(seconds)
  @lagoon.run(seconds * controls.pace.rate)
  @motes.show(@lagoon.transfers)
  @motes.drift(@lagoon.diver, @time, seconds)
  @steadiness =
    shading.saturate(@steadiness + (if controls.pace == :months { seconds } else { -seconds }))
  if controls.is_close {
    @camera.glide(@lagoon.diver.at, close_zoom, seconds)
  } else {
    @camera.glide(gaze_of(@lagoon.diver), 1, seconds)
  }

  @camera.keep_in_view(@lagoon.diver.at)
}

fn explain(refusal: Refusal) -> Text {
  match refusal {
    :no_stones => "You have no stones left."
    :too_near(name) => "That's too near {name}. Swim out over open seabed."
    :no_cairn => "You have no cairn to take back."
    :inhabited(name, fish) => "You can't take back {name} while it's home to {fish} fish."
  }
}

// Returns a sentence that tells the viewer how it went.
pub fn Dive.build_cairn(edit self) -> Text {
  cairn = @lagoon.build_cairn() catch refusal { return explain(refusal) }
  @motes.burst(cairn.at)
  "You've built {cairn.name}. No fish will shelter there until it has seen it."
}

// Returns a sentence that tells the viewer how it went.
pub fn Dive.take_back_cairn(edit self) -> Text {
  @take_back_or_refuse() catch refusal { explain(refusal) }
}

// Returns a sentence that tells the viewer how it went, or none if the click is ignored.
pub fn Dive.take_back_named_cairn(edit self, click: TakeBackClick) -> Text? {
  if @last_taking is some(last) and click.began - last.ended < double_click_milliseconds {
    return none
  }

  // The button's name can lag behind the lagoon, and a click waits for the next frame.
  if @lagoon.habitat.newest_cairn() != click.cairn { return none }

  answer = @take_back_or_refuse() catch refusal { return explain(refusal) }
  @last_taking = click
  answer
}

// Returns the sentence for a cairn that's gone, or fails with the Refusal.
fn Dive.take_back_or_refuse(edit self) -> Text {
  cairn = @lagoon.take_back_cairn()
  @chronicle.forget(cairn.id, @lagoon)
  "You've taken back {cairn.name}."
}

// Hanging the torch also switches it on. Returns a sentence that tells the viewer how it went.
pub fn Dive.hang_or_take_torch(edit self, edit controls: Controls) -> Text {
  if @lagoon.take_torch() { return "You have your torch again." }
  if @lagoon.torch_host() is some(host) { return "Your torch is on {host.name}. Swim back for it." }

  place = @lagoon.hang_torch() else return "Swim nearer to a shelter to hang your torch."
  controls.is_torch_on = true
  "Your torch is hanging on {place.name}."
}

// Whether the viewer has put enough into this lagoon to be asked before losing it.
pub fn Dive.is_worth_keeping(self) -> Bool {
  @lagoon.habitat.has_cairn() or @lagoon.calendar.day >= 7
}

// Tags the fish that's nearest to the diver, or takes off the tag that's on one.
pub fn Dive.switch_tag(edit self) {
  nearest = @lagoon.snappers.min_by(fish => (fish.at - @lagoon.diver.at).length())
  @tagged = if @tagged is none { nearest?.id } else { none }
}

pub fn Dive.light(self, pixel: F32) -> Light {
  (hour, diver) = (@lagoon.calendar.hour, @lagoon.diver)
  natural = light.palette_at(hour)
  palette = natural + (light.palette_at(0.3) * 0.8 - natural) * (@steadiness * 0.85)
  power = if diver.is_torch_on { max(smoothstep(0.16, 0.6, natural.night), 0.2) } else { 0 }
  torch = if @lagoon.torch_host() is some(host) {
    Torch { at: host.hook(), lure: host.hook(), power, is_hung: true }
  } else {
    Torch { at: diver.torch(), lure: diver.lure(), power, is_hung: false }
  }

  Light {
    palette,
    time: @time,
    pixel,
    sun_x: seabed.width * (0.5 - cos((hour - 0.04) * tau) * 0.25 * (1 - @steadiness)),
    torch,
  }
}

fn Dive.steer(edit self, controls: Controls) {
  edit diver = @lagoon.diver
  diver.is_torch_on = controls.is_torch_on
  if controls.touch is some(point) { diver.head_for(@camera.from_window(point)) }
  if controls.heading.normalize() is some(heading) { diver.head_for(diver.at + heading * 12) }
}

test "a wide window opens on the seabed, and still keeps a diver at the surface in view" {
  var dive = Dive(1)
  dive.camera.aspect = 2.1
  expect dive.camera.from_window(vec2(1, 1)).y > 110

  for _ in 0..40 {
    dive.advance(Controls { heading: vec2(0, -1), pace: :paused }, 0.25)
  }

  expect dive.camera.from_window(vec2(0, 0)).y < dive.lagoon.diver.at.y - 5
}
