// The logbook: a chart of where the fish have sheltered, and a table of the shelters today.
import extra/data_table { column }
import widgets/dialog
import ../chronicle { Morning }
import ../dive { TakeBackClick }
import ../life/shelter { Shelter }
import ../play
import ../report { Census, Report }
import ../rules/nutrients { ShelterId, fish_count }

table color_of(shelter: ShelterId) -> Literal {
  0    => "#ff6f9c"
  1    => "#9a86ff"
  2    => "#ff9563"
  3    => "#ffd83d"
  4    => "#6fe09a"
  5    => "#5fd0f5"
  6    => "#f2f2e6"
  7    => "#c9e860"
  else => "#e58cf0"
}

pub view Logbook(report: Report, mornings: List<Morning>, on.close) {
  live columns = [
    column("name", "Shelter", width: 150),
    column("fish", "Fish", width: 84, numeric: true),
    column("room", "Room", width: 84, numeric: true),
    column("coral", "Coral", width: 84, numeric: true),
    column("alarm", "Alarm", width: 84, numeric: true),
    column("known_by", "Known to", width: 110, numeric: true),
    column("fond", "Fond", width: 84, numeric: true),
  ]
  live rows =
    data_table.table(report.shelters, shelter => "{shelter.id}", @columns, is_paged: false)

  <dialog.Dialog class="logbook" aria-label="Logbook" on.close={on.close()}>
    // A dialog opens scrolled to whatever has the focus.
    <h2 tabindex="-1" autofocus>"Logbook"</h2>
    if mornings.size < 2 {
      <p class="muted">"A chart of where the fish shelter will begin tomorrow."</p>
    }
    <Chart mornings={mornings} shelters={report.shelters}/>
    <data_table.Table table={@rows} label="Shelters today" cards={false}>
      view cell(shelter, field) {
        if field == "name" {
          <span class="swatch" style.background-color={color_of(shelter.id)}></span>
        }
        if field == "coral" {
          "{shelter.coral.with_commas()}"
        } else {
          "{@rows.cell_text(shelter, field)}"
        }
      }
    </data_table.Table>
    // This takes the focus when the last cairn's button goes.
    <div class="choices" tabindex="-1">
      <button class="primary" on.click={on.close()}>"Back to the water"</button>
      if report.newest_cairn is some(cairn) { <TakeBack cairn={cairn}/> }
    </div>
  </dialog.Dialog>
}

// A click comes only as the button is let go, and by then it may name another cairn. So this notes
// what it named when it went down.
view TakeBack(cairn: Shelter) {
  var held: (Shelter, F64)? = none

  <button
    on.pointerdown={@held = (cairn, event.time_stamp)}
    on.keydown={if not event.repeat { @held = (cairn, event.time_stamp) }}
    on.click={
      (named, began) = @held.take() else (cairn, event.time_stamp)
      click = TakeBackClick { cairn: named, began, ended: event.time_stamp }
      play.give(:take_back_named_cairn(click))
    }
  >
    "Take back {cairn.name}"
  </button>
}

view Chart(mornings: List<Morning>, shelters: List<Census>) {
  [first, .., last] = mornings else return

  <figure>
    <svg
      viewBox="0 0 {mornings.size - 1} {fish_count}"
      preserveAspectRatio="none"
      role="img"
      aria-label="The fish at each shelter, day by day"
    >
      for shelter in shelters {
        <polygon points={band(mornings, shelter.id)} fill={color_of(shelter.id)}/>
      }
    </svg>
    <figcaption>
      <span>"Day {first.day}"</span>
      <span>"Where the {fish_count} snappers sheltered"</span>
      <span>"Day {last.day}"</span>
    </figcaption>
  </figure>
  if mornings.any(morning => morning.residents.sum() < fish_count) {
    <p class="muted">"Gray is for cairns that you've taken back."</p>
  }
}

// The outline of one shelter's band, which lies under those of the shelters before it.
fn band(mornings: [Morning], shelter: ShelterId) -> Text {
  var points = List<Text>()
  for x, morning in mornings { points.push("{x},{morning.residents[..shelter].sum()}") }
  for x, morning in reverse mornings { points.push("{x},{morning.residents[..shelter + 1].sum()}") }
  points.join(" ")
}

expect band([Morning { day: 1, residents: [5, 3, 2] }, Morning { day: 2, residents: [4, 5, 1] }], 1)
  == "0,5 1,4 1,9 0,8"
