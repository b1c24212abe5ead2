// The diver's buttons, and the keys that do the same.
import icons { Icon }
import widgets/shortcuts { Command }
import ../dive { Pace }
import ../play
import ../report { Report }

pub type Book = logbook | guide

pub var open_book: Book? = none

pub fn close_book() { @open_book = none }

pub type Action =
  | set_pace(Pace)
  | torch
  | hang_or_take_torch
  | build_cairn
  | take_back_cairn
  | tag
  | close_up
  | open(Book)

pub const commands: List<Command<Action>> = [
  Command { id: :torch, label: "Switch the torch on or off", keys: "t" },
  Command { id: :hang_or_take_torch, label: "Hang the torch on a shelter, or take it", keys: "h" },
  Command { id: :build_cairn, label: "Pile up a new shelter below you", keys: "c" },
  Command { id: :take_back_cairn, label: "Take back your newest cairn", keys: "u" },
  Command { id: :tag, label: "Tag the nearest fish, and read its mind", keys: "f" },
  Command { id: :close_up, label: "Look closely, or stand back", keys: "z" },
  Command { id: :open(:logbook), label: "See where the fish have sheltered", keys: "l" },
  Command { id: :open(:guide), label: "Read how to grow a reef", keys: "?" },
  Command { id: :set_pace(:paused), label: "Hold time still", keys: "0" },
  Command { id: :set_pace(:natural), label: "Let a day take 80 seconds", keys: "1" },
  Command { id: :set_pace(:quick), label: "Let a day take 20 seconds", keys: "2" },
  Command { id: :set_pace(:months), label: "Let a month take 100 seconds", keys: "3" },
]

pub fn perform(chosen: Action) {
  match chosen {
    :set_pace(pace) => play.set_pace(pace)
    :torch => play.switch_torch()
    :hang_or_take_torch => play.give(:hang_or_take_torch)
    :build_cairn => play.give(:build_cairn)
    :take_back_cairn => play.give(:take_back_cairn)
    :open(book) => @open_book = book
    :tag => play.give(:switch_tag)
    :close_up => play.look_closely(not play.controls.is_close)
  }
}

pub view Paces() {
  <div class="buttons" role="group" aria-label="Pace">
    for pace in Pace.all {
      <button
        class="ghost small"
        aria-pressed={play.controls.pace == pace}
        on.click={perform(:set_pace(pace))}
      >
        {pace.label}
      </button>
    }
  </div>
}

pub view Tools(report: Report) {
  <footer class="buttons tools">
    <Tool does={:torch} label="Torch" aria-pressed={play.controls.is_torch_on}>
      <Icon name={icons.flashlight}/>
    </Tool>
    <Tool
      does={:hang_or_take_torch}
      label={if report.is_torch_hung { "Take the torch" } else { "Hang the torch" }}
    >
      <Icon name={if report.is_torch_hung { icons.hand_grab } else { icons.lamp_wall_down }}/>
    </Tool>
    <Tool does={:build_cairn} label="Build a cairn" disabled={report.cairns_left == 0}>
      <Icon name={icons.mountain}/>
    </Tool>
    <Tool does={:tag} label="Tag a fish" aria-pressed={play.dossier is not none}>
      <Icon name={icons.fish}/>
    </Tool>
    <Tool does={:close_up} label="Close up" aria-pressed={play.controls.is_close}>
      <Icon name={icons.zoom_in}/>
    </Tool>
  </footer>
}

pub view Books() {
  <div class="buttons books">
    <Tool does={:open(:logbook)} label="Logbook"><Icon name={icons.book_open}/></Tool>
    <Tool does={:open(:guide)} label="Guide"><Icon name={icons.compass}/></Tool>
  </div>
}

view Tool(does: Action, label: Str, children: view(), ...button) {
  command = commands.first_where(command => command.id == does) else return
  <button
    class="ghost"
    aria-label={label}
    data-tip={command.label}
    data-tip-keys={command.keys.upper_ascii()}
    on.click={perform(does)}
    ...
  >
    children()
    <span>{label}</span>
  </button>
}
