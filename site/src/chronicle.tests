import ./life/calendar { day_seconds }
import ./life/staging { put_diver }

test "a reef that's haunted for ten weeks loses its fish, and the rocks that take them grow" {
  set_time_limit(3m)
  var lagoon = Lagoon(1), chronicle = Chronicle(lagoon), news = List<News>()
  put_diver(edit lagoon, lagoon.schools()[0].center())
  for _ in 0..69 * 4 {
    lagoon.run(day_seconds / 4)
    news.append(chronicle.observe(lagoon))
  }

  expect chronicle.mornings.map(morning => morning.day) == List.filled_by(70, k => k + 1)
  expect chronicle.mornings.all(morning => morning.residents.sum() == 420)
  expect news.any(item => item.text.ends_with("snappers have left Old Thicket for Far Rock."))

  milestones = news.filter(item => item.is_milestone).map(item => item.text)
  expect milestones.filter(text => text.starts_with("Far Rock"))
    == ["Far Rock has its first coral.", "Far Rock has grown into a reef!"]
  expect milestones.has("Old Thicket is wasting away.")
}

test "the largest move is the one that's told, and a small one isn't" {
  lagoon = Lagoon(1)
  var old_homes = homes_in(lagoon)
  for fish in 0..2 { old_homes[fish] = 1 }
  expect largest_move(old_homes, lagoon) is none

  for fish in 300..303 { old_homes[fish] = 3 }
  for fish in 400..405 { old_homes[fish] = 4 }
  expect largest_move(old_homes, lagoon) == "5 snappers have left Far Rock for Rose Garden."
}

// The headline for each morning after the first, at a shelter that has these amounts of coral.
fn headlines(first: Size, later: [Size]) -> List<Str?> {
  var stage = next_stage(:bare, first), told = List<Str?>()
  for coral in later {
    before = replace(edit stage, next_stage(stage, coral))
    told.push(headline(before, stage))
  }

  told
}

test "a reef that wore away isn't said to have its first coral when it starts again" {
  expect headlines(9200, [900, 5, 70]) == [some("is wasting away."), none, some("has coral again.")]
}

// Squares of these reach from a bare rock to a large reef, and many are small.
type Root = Int where 0 <= it <= 60

test "each headline is true of what the shelter has been through" (first: Root, roots: List<Root>) {
  amounts: List<Size> = roots.map(root => root * root)
  var most = first * first
  for day, told in headlines(first * first, amounts) {
    coral = amounts[day]
    match told {
      "has its first coral." => expect most < 60 <= coral
      "has coral again." => expect most >= 60 and coral >= 60
      "has grown into a reef!" => expect coral >= 2000
      "is wasting away." => expect most >= 2000 and coral < 1000
      else => expect told is none and not (most < 60 <= coral) and not (most < 2000 <= coral)
    }

    most = max(most, coral)
  }
}
