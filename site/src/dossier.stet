// What the page shows about the one snapper that the diver has tagged.
import ./life/lagoon { Lagoon }
import ./life/snapper { Activity }
import ./rules/nutrients { FishId, ShelterId }
import ./rules/rating { Leaning }

// `rating` includes the `fondness`, and is none if the fish will have forgotten the shelter.
pub data Opinion { key id: ShelterId, name: Text, rating: Int?, fondness: Int, is_home: Bool }

// `opinions` has its home and each other shelter that it remembers, with the best first. Those and
// `loyalty` are as they'll be when the fish next chooses, and `moves_to` is where it would then go.
pub data Dossier {
  number: Int,
  character: Text,
  doing: Text,
  carrying: Size,
  loyalty: Int,
  opinions: List<Opinion>,
  moves_to: Text?,
}

pub fn Dossier.of(lagoon: Lagoon, fish: FishId) -> Dossier {
  (mind, ledger) = (lagoon.society.minds[fish], lagoon.habitat.ledger)
  (activity, shelters) = (lagoon.snappers[fish].activity, lagoon.habitat.shelters)
  chooses_today = lagoon.calendar.phase() == :dawn and activity is not :sheltering
  outlook = lagoon.society.outlook(if chooses_today { :today } else { :tomorrow }, fish, ledger)
  opinions = shelters.filter(place => mind.knows(place.id)).map(place => Opinion {
    id: place.id,
    name: place.name,
    rating: outlook.ratings[place.id],
    fondness: outlook.fondness[place.id],
    is_home: place.id == mind.home,
  })

  choice = outlook.choice()
  Dossier {
    number: fish + 1,
    character: "{sociability(mind.temperament.sociability)} and {timidity(mind.temperament.timidity)}",
    doing: doing(activity),
    carrying: ledger.bellies[fish],
    loyalty: outlook.loyalty,
    opinions: opinions.sorted_by(opinion => (opinion.rating is none, -(opinion.rating else 0))),
    moves_to: if choice == mind.home { none } else { shelters[choice].name },
  }
}

pub fn Opinion.figure(self) -> Text {
  if @rating is some(rating) { "{rating}" } else { "forgotten by dawn" }
}

pub fn Opinion.remark(self) -> Text? {
  if @fondness > 0 { "fond +{@fondness}" } else { none }
}

pub fn Dossier.forecast(self) -> Text {
  if @moves_to is some(name) {
    "As things stand, it will move to {name} at dawn, unless other fish move first."
  } else {
    "As things stand, it will stay. Another shelter must lead by more than {@loyalty}."
  }
}

table sociability(leaning: Leaning) -> Str {
  1    => "aloof"
  2    => "friendly"
  else => "clingy"
}

table timidity(leaning: Leaning) -> Str {
  1    => "bold"
  2    => "wary"
  else => "timid"
}

table doing(activity: Activity) -> Str {
  :sheltering    => "Sheltering"
  :filing(_)     => "Filing out"
  :hunting(_, _) => "Hunting"
  :following     => "Following your torch"
}

test "a new fish knows only its home, and rates it by the spare room and the company there" {
  lagoon = Lagoon(1)
  dossier = Dossier.of(lagoon, 200)
  company = 24 * lagoon.society.minds[200].temperament.sociability
  expect dossier.opinions == [
    Opinion {
      id: 1,
      name: "Cathedral",
      rating: 2 * (137 - 132) + company,
      fondness: 0,
      is_home: true,
    },
  ]
}

test "after a week many fish have seen other shelters, which are listed from the best down" {
  var lagoon = Lagoon(1)
  lagoon.run(560)
  cards =
    lagoon.snappers.map(fish => Dossier.of(lagoon, fish.id).opinions.map(opinion => opinion.rating))
  expect cards.count(ratings => ratings.size > 1) > 100 and cards.any(ratings => ratings.has(none))
  for ratings in cards {
    rated = ratings.filter_map(rating => rating).sorted().reversed()
    expect ratings == List.filled_by(ratings.size, k => rated.get(k))
  }
}

test "each card lists its fish's home, and just the shelters that have some of their week left" {
  var lagoon = Lagoon(1)
  lagoon.run(800)
  expect lagoon.society.minds.any(mind => mind.memory.has(1))
  for fish, mind in lagoon.society.minds {
    listed = Dossier.of(lagoon, fish).opinions.map(opinion => opinion.id)
    for id in 0..9 {
      expect listed.has(id) == (id == mind.home or mind.memory[id] != 0)
    }
  }
}

test "the card gives the lead that the fish will ask for when it next chooses" {
  set_time_limit(3m)
  var lagoon = Lagoon(1), leads = Set<Int>()
  center = lagoon.schools()[0].center()
  (lagoon.diver.at, lagoon.diver.target) = (center, center)

  // These are the leads that each of that school's cards has shown since its fish last chose.
  var promised = List.filled(170, Set<Int>())
  for _ in 0..8 * 80 {
    was_out = lagoon.snappers.map(fish => fish.activity is not :sheltering)
    homes = lagoon.society.minds.map(mind => mind.home)
    for fish, edit shown in promised { _ = shown.add(Dossier.of(lagoon, fish).loyalty) }
    lagoon.run(1)
    for fish, edit shown in promised {
      if not was_out[fish] or lagoon.snappers[fish].activity is not :sheltering { continue }

      // A fish that has stayed still has the loyalty that it chose with.
      mind = lagoon.society.minds[fish]
      if mind.home == homes[fish] {
        expect shown == Set.of([Int(mind.loyalty)])
        _ = leads.add(mind.loyalty)
      }

      shown = Set()
    }
  }

  expect leads.has(3) and leads.has(6) and leads.has(30)
}
