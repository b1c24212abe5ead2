// What the page shows about the one snapper that the diver has tagged.
import ./life/lagoon { Lagoon }
import ./life/snapper { Activity }
import ./rules/nutrients { FishId, ShelterId }
import ./rules/rating { Leaning }

pub data Opinion { key id: ShelterId, name: Text, rating: Int, is_home: Bool }

// `opinions` has its home and each other shelter that it remembers, with the best first.
pub data Dossier {
  number: Int,
  character: Text,
  doing: Text,
  carrying: Size,
  loyalty: Int,
  opinions: List<Opinion>,
}

pub fn Dossier.of(lagoon: Lagoon, fish: FishId) -> Dossier {
  (mind, ledger) = (lagoon.society.minds[fish], lagoon.habitat.ledger)
  known = lagoon.habitat.shelters.filter(place => place.id == mind.home or mind.remembers(place.id))
  opinions = known.map(place => Opinion {
    id: place.id,
    name: place.name,
    rating: lagoon.society.rating(fish, place.id, ledger),
    is_home: place.id == mind.home,
  })

  Dossier {
    number: fish + 1,
    character: "{sociability(mind.temperament.sociability)} and {timidity(mind.temperament.timidity)}",
    doing: doing(lagoon.snappers[fish].activity),
    carrying: ledger.bellies[fish],
    loyalty: mind.loyalty,
    opinions: opinions.sorted_by(opinion => -opinion.rating),
  }
}

table sociability(leaning: Leaning) -> Str {
  1    => "aloof"
  2    => "friendly"
  else => "clingy"
}

table timidity(leaning: Leaning) -> Str {
  1    => "bold"
  2    => "wary"
  else => "timid"
}

table doing(activity: Activity) -> Str {
  :sheltering    => "Sheltering"
  :filing(_)     => "Filing out"
  :hunting(_, _) => "Hunting"
  :following     => "Following your torch"
}

test "a new fish knows only its home, and rates it by the spare room and the company there" {
  lagoon = Lagoon(1)
  dossier = Dossier.of(lagoon, 200)
  company = 24 * lagoon.society.minds[200].temperament.sociability
  expect dossier.opinions
    == [Opinion { id: 1, name: "Cathedral", rating: 2 * (137 - 132) + company, is_home: true }]
}

test "after a week it has seen other shelters, which are listed from the best down" {
  var lagoon = Lagoon(1)
  lagoon.run(560)
  ratings = Dossier.of(lagoon, 200).opinions.map(opinion => opinion.rating)
  expect ratings.size > 1 and ratings == ratings.sorted().reversed()
}
