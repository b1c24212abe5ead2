// What's written over the picture: the date, a caption, the nutrients, and the shelters' names.
import shading { Camera2d }
import ../dive { Pace }
import ../life/calendar { Phase }
import ../report { Census, Pool, Report }
import ../rules/nutrients { supply }

// From this much alarm on, a shelter's label says so.
const noticeable_alarm = 15

// While months go by, a caption for each phase would change too fast to read.
table caption(phase: Phase, pace: Pace, is_torch_hung: Bool) -> Str {
  _      | :months | false => "Hang your torch to grow a reef gently. Hovering in a school is quick, but costly."
  _      | :months | true  => "A shining torch wins fish gently. Hovering in a school is quick, but costly."
  :dawn  | _       | _     => "Each fish picks a shelter by room, company, calm and fondness."
  :day   | _       | _     => "The resting schools feed their coral. Press anywhere to swim there."
  :dusk  | _       | _     => "The snappers file out to the meadow."
  :night | _       | false => "They hunt alone. Hang your torch on a bare rock, and they'll grow fond of it."
  :night | _       | true  => "They hunt alone. While your torch shines, they grow fond of its shelter."
}

pub view Heading(report: Report, pace: Pace) {
  <div class="heading">
    <h1>"The School Feeds Its Shelter"</h1>
    <p class="date">"Day {report.day} · {report.phase.label}"</p>
    <p class="caption">{caption(report.phase, pace, report.is_torch_hung)}</p>
  </div>
}

pub view Nutrients(report: Report) {
  <section class="nutrients" aria-label="Nutrients">
    <h2>"{report.units.sum().with_commas()} units of nutrients"</h2>
    <div class="bar" aria-hidden="true">
      for pool in Pool.all {
        <span
          class="pool-{pool.name}"
          style.width="{F64(report.units_in(pool)) * 100.0 / F64(supply)}%"
        ></span>
      }
    </div>
    <dl>
      for pool in Pool.all {
        <div class="pool-{pool.name}">
          <dt>{pool.label}</dt>
          <dd>{report.units_in(pool).with_commas()}</dd>
        </div>
      }
    </dl>
  </section>
}

pub view Labels(shelters: List<Census>, shown: Camera2d) {
  <ul class="labels" aria-label="Shelters">
    for shelter in shelters {
      at = (shelter.label_at - shown.top_left) / shown.size * 100
      limit = (shelter.label_limit - shown.top_left.y) / shown.size.y * 100
      <li style.left="{at.x}%" style.--top="{at.y}cqh" style.--limit="{limit}cqh">
        <strong>{shelter.name}</strong>
        <span>"{shelter.fish} fish, room for {shelter.room}"</span>
        if shelter.alarm >= noticeable_alarm { <em>"disturbed"</em> }
      </li>
    }
  </ul>
}
