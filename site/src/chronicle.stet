// Watches the lagoon from one morning to the next, keeps the headcounts, and finds the news.
import ./life/calendar { Phase }
import ./life/lagoon { Lagoon }
import ./rules/nutrients { ShelterId }

pub const days_kept = 180

// Coral counts as a reef from this many units on.
pub const reef_coral = 2000

// A few fish change places on many mornings, which isn't news.
const newsworthy_move = 3

// A worn shelter has had coral, and lost it.
type Stage = bare | worn | budding | reef

// A milestone is worth telling even while months go by.
pub data News { text: Text, is_milestone: Bool }

// How many fish rested at each shelter on one day. It leaves out cairns that are gone.
pub data Morning { day: Int, residents: List<Size> }

pub type Chronicle {
  pub readonly mornings: List<Morning>,
  homes: List<ShelterId>,
  stages: List<Stage>,
}

pub fn Chronicle.new(lagoon: Lagoon) -> Chronicle {
  Chronicle {
    mornings: [morning_of(lagoon)],
    homes: homes_in(lagoon),
    stages: lagoon.habitat.ledger.corals.map(coral => next_stage(:bare, coral)),
  }
}

fn morning_of(lagoon: Lagoon) -> Morning {
  Morning { day: lagoon.calendar.day, residents: lagoon.society.residents }
}

fn homes_in(lagoon: Lagoon) -> List<ShelterId> { lagoon.society.minds.map(mind => mind.home) }

// It's silent except once a day, when the last fish has chosen its shelter.
pub fn Chronicle.observe(edit self, lagoon: Lagoon) -> List<News> {
  if lagoon.calendar.phase() == Phase.dawn or @mornings.last()?.day == lagoon.calendar.day {
    return []
  }

  @mornings.push(morning_of(lagoon))
  if @mornings.size > days_kept { _ = @mornings.remove(0) }

  var news = @note_growth(lagoon)
  if largest_move(replace(edit @homes, homes_in(lagoon)), lagoon) is some(text) {
    news.push(News { text, is_milestone: false })
  }

  news
}

// A cairn has been taken back. There's no more news of it, and the next one starts afresh.
pub fn Chronicle.forget(edit self, cairn: ShelterId, lagoon: Lagoon) {
  @stages[cairn] = :bare
  for edit morning in @mornings { morning.residents[cairn] = 0 }
  for fish, edit home in @homes {
    if home == cairn { home = lagoon.society.home_of(fish) }
  }
}

fn largest_move(old_homes: [ShelterId], lagoon: Lagoon) -> Text? {
  var moves = Map<(ShelterId, ShelterId), Int>()
  for fish, to in homes_in(lagoon) {
    if to != old_homes[fish] { moves.get_or_insert((old_homes[fish], to), 0) += 1 }
  }

  ((from, to), count) = try moves.map((route, movers) => (route, movers)).max_by(move => move.1)
  if count < newsworthy_move { return none }
  shelters = lagoon.habitat.shelters
  "{count} snappers have left {shelters[from].name} for {shelters[to].name}."
}

fn Chronicle.note_growth(edit self, lagoon: Lagoon) -> List<News> {
  var news = List<News>()
  for place in lagoon.habitat.shelters {
    stage = next_stage(@stages[place.id], lagoon.habitat.coral(place.id))
    if headline(replace(edit @stages[place.id], stage), stage) is some(words) {
      news.push(News { text: "{place.name} {words}", is_milestone: true })
    }
  }

  news
}

// A stage is left at a lower mark than it's reached, so that the news doesn't flip from day to day.
fn next_stage(stage: Stage, coral: Size) -> Stage {
  if coral >= (if stage == :reef { reef_coral / 2 } else { reef_coral }) { return :reef }
  if coral >= (if stage is :bare | :worn { 60 } else { 10 }) { return :budding }
  if stage == :bare { :bare } else { :worn }
}

table headline(before: Stage, after: Stage) -> Str? {
  :bare                      | :budding => "has its first coral."
  :worn                      | :budding => "has coral again."
  :bare or :worn or :budding | :reef    => "has grown into a reef!"
  :reef                      | :budding => "is wasting away."
  _                          | _        => none
}
