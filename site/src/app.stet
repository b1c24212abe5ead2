// The page: a canvas that fills the window, with the controls laid over it.
import browser
import ./play

view Page() {
  <main on.keydown={play.hold_key(event, true)} on.keyup={play.hold_key(event, false)}>
    <canvas
      role="img"
      aria-label="A lagoon where yellow snappers shelter in coral by day and hunt over seagrass by night. Press anywhere, or use the arrow keys, to swim there as a diver."
      on.mount={play.attach(element)}
      on.pointerdown={play.press(event)}
      on.pointermove={play.drag(event)}
      on.pointerup={play.release()}
      on.pointercancel={play.release()}
      on.wheel={if event.dy != 0.0 { play.look_closely(event.dy < 0.0) }}
    ></canvas>
    <button aria-pressed={play.controls.is_torch_on} on.click={play.switch_torch()}>"Torch"</button>
    if play.has_gpu == false { <p>"This page needs WebGPU."</p> }
  </main>
}
