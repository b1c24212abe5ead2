// The page's state, and the loop that runs the dive and draws it.
import browser
import gpu
import graphics
import router
import shading { Camera2d, Vec2, vec2 }
import widgets/shortcuts { Command }
import widgets/toasts
import ./art/scene { Scene }
import ./chronicle { Morning }
import ./dive { Controls, Dive, Pace, TakeBackClick }
import ./dossier { Dossier }
import ./keyboard { Keyboard }
import ./life/habitat { Habitat }
import ./life/lagoon { Lagoon }
import ./report { Report }
import ./rules/loyalty { Society }
import ./rules/nutrients { Ledger }

// Figures that changed on every frame would be too restless to read.
const report_milliseconds = 200.0

// Something for the diver to do once, on the next frame.
pub type Order =
  | hang_or_take_torch
  | build_cairn
  | take_back_cairn
  | take_back_named_cairn(TakeBackClick)
  | switch_tag

var orders = List<Order>()
pub var report: Report? = none
pub var dossier: Dossier? = none
pub var mornings = List<Morning>()
pub var shown = Camera2d { top_left: Vec2.zero(), size: vec2(1, 1) }
pub var has_gpu: Bool? = none
pub var controls = Controls {}
var screen: HTMLCanvasElement? = none
var is_pressed = false
var is_worth_keeping = false
var keys = Keyboard()

// Buffers are lost with the GPU that held them, so each GPU that's found gets a new number.
var gpus_found = 0

pub fn attach(canvas: HTMLCanvasElement) { @screen = canvas }

// A browser may take its GPU away, as after a long sleep, and then have none for a while.
task find_gpu {
  loop {
    @has_gpu = await gpu.start()
    if @has_gpu == true {
      @gpus_found += 1
      await gpu.lost()
      @has_gpu = none
    }

    await sleep(2s)
  }
}

// Whether the lagoon is as `run_frames` last left it, or else as it was first stocked.
spec fn is_as_frames_left(lagoon: Lagoon) -> Bool {
  if run_frames called {
    last run_frames(left, _) returned _ and lagoon.agrees_with(left.lagoon)
  } else {
    (every Habitat.new returned stocked { identical(lagoon.habitat.ledger, stocked.ledger) })
      and (every Society.new returned founded { identical(lagoon.society, founded) })
  }
}

// Whether time has run or a cairn has been taken back.
spec fn has_moved_on() -> Bool { Lagoon.run called or Lagoon.take_back_cairn returned _ }

// Whether the lagoon is as the latest of those left it, or else as it was at first.
spec fn is_as_last_left(lagoon: Lagoon, first: Lagoon) -> Bool {
  (has_moved_on() or lagoon.agrees_with(first))
    and (after Lagoon.run(left, _) returned _ { has_moved_on() or lagoon.agrees_with(left) })
    and (after Lagoon.take_back_cairn(left) returned _ {
      has_moved_on() or lagoon.agrees_with(left)
    })
}

// The dive outlasts a lost GPU, so months of work aren't lost with it.
task run_dive {
  run while @screen is some(canvas)

  claim Society.new.calls.size <= 1 and Ledger.new.calls.size <= 1

  // Nothing outside `run_frames` changes a store or a fish's mind.
  claim before run_frames(resumed, _) { is_as_frames_left(resumed.lagoon) }

  var dive = Dive(Random.below(1_000_000))
  loop {
    invariant is_as_frames_left(dive.lagoon)

    if @has_gpu == true { await run_frames(edit dive, canvas) } else { await sleep(100ms) }
  }
}

fn run_frames(edit dive: Dive, canvas: HTMLCanvasElement) {
  claim never uses Society.new
  claim never uses Ledger.new

  // And here only these two do, so no other code gets round the Lagoon's claims.
  spec first = old dive.lagoon
  claim before Lagoon.run(running, _) { is_as_last_left(running, first) }
  claim before Lagoon.take_back_cairn(taking) { is_as_last_left(taking, first) }
  claim before Scene.draw(_, _, drawn) { is_as_last_left(drawn.lagoon, first) }
  claim is_as_last_left(dive.lagoon, first)

  (scene, gpu_number) = (Scene(), @gpus_found)
  var last_frame = await Window.next_frame(), last_report = last_frame - report_milliseconds
  loop {
    invariant is_as_last_left(dive.lagoon, first)

    now = await Window.next_frame()
    if @has_gpu != true or @gpus_found != gpu_number { return }

    graphics.resize_to_display(canvas, most_pixels: 2_800_000)
    dive.camera.aspect = F32(max(canvas.width, 1)) / F32(max(canvas.height, 1))

    for order in replace(edit @orders, []) { carry_out(edit dive, order) }

    // A hidden tab gets no frames, so the gap is limited.
    dive.advance(@controls, F32(min(now - last_frame, 250.0) / 1000.0))
    last_frame = now
    @is_worth_keeping = dive.is_worth_keeping()
    if not @is_pressed { @controls.touch = none }
    scene.draw(canvas, dive)
    @shown = dive.camera.view()
    if now - last_report >= report_milliseconds {
      last_report = now
      @report = Report.of(dive.lagoon)
      @dossier = dive.tagged.map(fish => Dossier.of(dive.lagoon, fish))
      tell_news(edit dive)
    }
  }
}

task ask_before_leaving {
  run while @is_worth_keeping

  await router.ask_before_leaving("Leave the lagoon? Nothing is saved.")
}

fn tell_news(edit dive: Dive) {
  for news in dive.chronicle.observe(dive.lagoon) {
    if news.is_milestone {
      toasts.show(news.text, duration: 10s)
    } else if @controls.pace != :months {
      toasts.show(news.text, duration: 7s)
    }
  }

  if @mornings != dive.chronicle.mornings { @mornings = dive.chronicle.mornings }
}

fn carry_out(edit dive: Dive, order: Order) {
  // U always asks for one cairn back, the logbook's button for at most one, and nothing else does.
  claim match order {
    :take_back_cairn => Lagoon.take_back_cairn.calls.size == 1
    :take_back_named_cairn(_) => Lagoon.take_back_cairn.calls.size <= 1
    else => Lagoon.take_back_cairn.calls.size == 0
  }

  // However late a click is carried out, the only cairn that can go is the one that it named.
  claim if order is :take_back_named_cairn(click) {
    every Lagoon.take_back_cairn returned gone { gone == click.cairn }
  }

  match order {
    :hang_or_take_torch => toasts.show(dive.hang_or_take_torch(edit @controls))
    :build_cairn => toasts.show(dive.build_cairn())
    :take_back_cairn => toasts.show(dive.take_back_cairn())
    :take_back_named_cairn(click) => if dive.take_back_named_cairn(click) is some(answer) {
      toasts.show(answer)
    }
    :switch_tag => dive.switch_tag()
  }
}

pub fn give(order: Order) { @orders.push(order) }

pub fn press(event: PointerEvent) {
  @is_pressed = event.button == 0
  drag(event)
}

pub fn drag(event: PointerEvent) {
  // A finger that moves is on the screen, whatever the others have done.
  if event.touch { @is_pressed = true }
  if not @is_pressed { return }
  @controls.touch =
    vec2(F32(event.x / max(event.width, 1.0)), F32(event.y / max(event.height, 1.0)))
}

pub fn release() { @is_pressed = false }

// Returns the command that the key gives, if any.
pub fn press_key<T: Copy>(event: KeyEvent, commands: [Command<T>]) -> T? {
  chosen = @keys.press(event, commands)
  @controls.heading = @keys.heading()
  chosen
}

pub fn release_key(event: KeyEvent) {
  @keys.release(event)
  @controls.heading = @keys.heading()
}

// A key that's let go in another window is never reported.
task release_keys {
  loop {
    await Window.wait_for(["blur"])
    @keys = Keyboard()
    @controls.heading = Vec2.zero()
  }
}

pub fn look_closely(is_close: Bool) { @controls.is_close = is_close }

pub fn switch_torch() { @controls.is_torch_on = not @controls.is_torch_on }

pub fn set_pace(pace: Pace) { @controls.pace = pace }
