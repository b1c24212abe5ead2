// The page: a canvas that fills the window, with the readouts and controls laid over it.
import browser
import widgets/toasts
import widgets/tooltips
import ./life/habitat { Habitat }
import ./life/lagoon { Lagoon }
import ./panels/guide
import ./panels/logbook
import ./panels/readouts
import ./panels/tag_card
import ./panels/toolbar
import ./play
import ./rules/loyalty { Society }
import ./rules/nutrients { Ledger }

// The page has one Society and one Ledger. Neither can be copied and `run_dive` makes just one of
// each, so no code has another to put in its place.
claim never uses Society.new except [play.run_dive]
claim never uses Ledger.new except [play.run_dive]

// Only these move nutrients. Apart from the first, which stocks the lagoon before the first frame,
// each has a claim about which units it moves and when.
claim never uses Ledger.pass except [
  Habitat.new,
  Habitat.step,
  Habitat.remove_newest_cairn,
  Lagoon.bite,
  Lagoon.digest,
]

claim never uses Lagoon.bite except [Lagoon.follow_routine]

// In the same way, these alone make a fish notice a shelter, grow fond of one or choose one, or
// raise an alarm.
claim never uses Society.notice except [Lagoon.look_about]
claim never uses Society.charm except [Lagoon.look_about]
claim never uses Society.choose except [Lagoon.follow_routine]
claim never uses Society.disturb except [Lagoon.raise_alarms]

// Only the order to take back a cairn removes one, or makes the fish forget it at once.
claim never uses Lagoon.take_back_cairn except [play.carry_out]
claim never uses Habitat.remove_newest_cairn except [Lagoon.take_back_cairn]
claim never uses Society.forget except [Lagoon.take_back_cairn]

view Page() {
  <main
    class="dark"
    on.keydown={
      if play.press_key(event, toolbar.commands) is some(chosen) { toolbar.perform(chosen) }
    }
    on.keyup={play.release_key(event)}
  >
    <canvas
      role="img"
      aria-label="A lagoon where yellow snappers shelter in coral by day and hunt over seagrass by night. Press anywhere, or use the arrow keys, to swim there as a diver."
      on.mount={play.attach(element)}
      on.pointerdown={play.press(event)}
      on.pointermove={play.drag(event)}
      on.pointerup={play.release()}
      on.pointercancel={play.release()}
      on.wheel={if event.dy != 0.0 { play.look_closely(event.dy < 0.0) }}
    ></canvas>
    if play.has_gpu == false {
      <p class="notice">"This page needs WebGPU."</p>
    } else if play.report is some(report) {
      <readouts.Labels shelters={report.shelters} shown={play.shown}/>
      <header class="top">
        <div><readouts.Heading report={report} pace={play.controls.pace}/><toolbar.Paces/></div>
        <div>
          <readouts.Nutrients report={report}/>
          <toolbar.Books/>
          if play.dossier is some(dossier) { <tag_card.TagCard dossier={dossier}/> }
        </div>
      </header>
      <toolbar.Tools report={report}/>
      if toolbar.open_book == :logbook {
        <logbook.Logbook report={report} mornings={play.mornings} on.close={toolbar.close_book()}/>
      }
      if toolbar.open_book == :guide { <guide.Guide on.close={toolbar.close_book()}/> }
    }
    <tooltips.Tooltips/>
    <toasts.ToastList/>
  </main>
}
