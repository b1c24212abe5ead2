import ./life/lagoon { let_choose, let_visit, stage }
import ./life/staging { hang_torch_and_leave, over_lone_rock, put_diver, run_until }
import ./rules/loyalty { Mind }
import ./rules/rating { Temperament }

const night: F32 = 0.9

// Fish 0 is friendly and timid, and shares Old Thicket's 5,600 units of coral with 100 others. It
// also remembers Lone Rock, which is bare, empty and calm.
fn unsettled(alarm: Int, days_left: loyalty.Days = 7, hour: F32 = night) -> Lagoon {
  temperament = Temperament { sociability: 2, timidity: 3 }
  var minds = List.filled_by(420, id => Mind {
    home: if id <= 100 { 0 } else { 1 },
    temperament,
    loyalty: 30,
  })

  minds[0].memory[3] = days_left
  stage(minds, [5600], [alarm], hour)
}

fn rows(card: Dossier) -> List<Text> {
  card.opinions.map(opinion => {
    remark = opinion.remark().map(words => ", {words}") else ""
    "{opinion.name}: {opinion.figure()}{remark}"
  })
}

const stays = "As things stand, it will stay. Another shelter must lead by more than 30."
const leaves = "As things stand, it will move to Lone Rock at dawn, unless other fish move first."

test "at night the card rates a shelter by the alarm that it will have at dawn" {
  card = Dossier.of(unsettled(30), 0)
  expect rows(card) == ["Lone Rock: 24", "Old Thicket: -3"] and card.forecast() == stays
}

test "a lead that only equals the fish's loyalty is no reason to move" {
  card = Dossier.of(unsettled(32), 0)
  expect rows(card) == ["Lone Rock: 24", "Old Thicket: -6"] and card.forecast() == stays
}

test "a larger lead is, and the fish does move" {
  var lagoon = unsettled(36)
  card = Dossier.of(lagoon, 0)
  expect rows(card) == ["Lone Rock: 24", "Old Thicket: -18"] and card.forecast() == leaves

  run_until(edit lagoon, 0.1)
  expect lagoon.society.home_of(0) == 3
}

test "a shelter that the coming dawn will take from its memory is listed last, and isn't chosen" {
  card = Dossier.of(unsettled(36, days_left: 1), 0)
  expect rows(card) == ["Old Thicket: -18", "Lone Rock: forgotten by dawn"]
  expect card.forecast() == stays
}

test "during the dawn, a fish that's still out goes by the present alarm and memory" {
  card = Dossier.of(unsettled(30, days_left: each(6, 1), hour: 0), 0)
  expect rows(card) == ["Lone Rock: 24", "Old Thicket: -18"] and card.forecast() == leaves
}

test "of two rocks that lead by as much, the card names the one that the fish takes" {
  var minds = copy unsettled(36).society.minds
  minds[0].memory[4] = 7
  lagoon = stage(minds, [5600], [36], night)
  card = Dossier.of(lagoon, 0)
  expect rows(card) == ["Lone Rock: 24", "Far Rock: 24", "Old Thicket: -18"]
  expect card.forecast() == leaves and check_card(lagoon, 0)
}

// Fish 0 is aloof and bold, and shares Old Thicket's 5,600 units of coral with 107 others. The
// torch hangs on Lone Rock.
fn courted() -> Lagoon {
  temperament = Temperament { sociability: 1, timidity: 1 }
  minds = List.filled_by(420, id => Mind {
    home: if id <= 107 { 0 } else { 1 },
    temperament,
    loyalty: 30,
  })

  var lagoon = stage(minds, [5600], [], night)
  _ = hang_torch_and_leave(edit lagoon, over_lone_rock)
  lagoon
}

test "three nights at the torch win a loyal fish over, as its card shows each time" {
  var lagoon = courted()
  for (fondness, row, forecast) in [
    (30, "Lone Rock: 44, fond +20", stays),
    (50, "Lone Rock: 64, fond +40", stays),
    (70, "Lone Rock: 84, fond +60", leaves),
  ] {
    expect lagoon.society.home_of(0) == 0
    let_visit(edit lagoon, 0)
    card = Dossier.of(lagoon, 0)
    expect lagoon.society.minds[0].fondness[3] == fondness
    expect rows(card) == [row, "Old Thicket: 34"] and card.forecast() == forecast
    let_choose(edit lagoon, 0)
  }

  mind = lagoon.society.minds[0]
  expect mind.home == 3 and mind.loyalty == 0 and mind.fondness[3] == 60
}

test "a fourth night brings its fondness only to 70, and that's gone a week after the torch is off" {
  var lagoon = courted()
  for _ in 0..3 {
    let_visit(edit lagoon, 0)
    let_choose(edit lagoon, 0)
  }

  let_visit(edit lagoon, 0)
  expect lagoon.society.minds[0].fondness[3] == 70

  lagoon.diver.is_torch_on = false
  for fondness in [60, 50, 40, 30, 20, 10, 0] {
    remark = if fondness > 0 { ", fond +{fondness}" } else { "" }
    expect rows(Dossier.of(lagoon, 0)) == ["Lone Rock: {24 + fondness}{remark}"]
    let_choose(edit lagoon, 0)
    expect lagoon.society.minds[0].fondness[3] == fondness

    // It still swims by the rock.
    let_visit(edit lagoon, 0)
    expect lagoon.society.minds[0].memory[3] == 7
  }
}

test "during the dawn, a fish that's still out goes by its present fondness" {
  var minds = copy unsettled(0).society.minds
  minds[0].fondness[3] = 10
  expect rows(Dossier.of(stage(minds, [5600], [], 0), 0))
    == ["Old Thicket: 72", "Lone Rock: 34, fond +10"]
  expect rows(Dossier.of(stage(minds, [5600], [], night), 0))
    == ["Old Thicket: 72", "Lone Rock: 24"]
}

// Lets the fish choose with nothing changed but the time, and expects the card to have shown what
// it then weighed and did. Returns whether it moved.
fn check_card(lagoon: Lagoon, fish: FishId) -> Bool {
  (card, home) = (Dossier.of(lagoon, fish), lagoon.society.home_of(fish))
  var later = copy lagoon
  let_choose(edit later, fish)
  chosen = later.society.home_of(fish)

  expect card.moves_to == (if chosen == home { none } else { later.habitat.shelters[chosen].name })

  // The figures explain it.
  at_home = card.opinions.first_where(opinion => opinion.is_home)?.rating else panic("no home")
  best = card.opinions[0]
  lead = (best.rating else panic("the first is rated")) - at_home
  expect chosen == (if lead > card.loyalty { best.id } else { home })

  // A fish leaves itself out of the company, so its own move changes none of its ratings.
  for opinion in card.opinions {
    is_known = opinion.id == home or later.society.minds[fish].memory[opinion.id] > 0
    weighed = later.society.rating(fish, opinion.id, later.habitat.ledger)
    expect opinion.rating == (if is_known { some(weighed) } else { none })
    expect opinion.fondness == later.society.minds[fish].fondness[opinion.id]
  }

  chosen != home
}

type Place = Int where 0 <= it < 5
type Hundredths = Int where 0 <= it < 100

test "whatever a fish knows, and at any hour, it goes on to do what its card shows" (
  home: Place,
  temperament: Temperament,
  attachment: loyalty.Loyalty,
  memory: [loyalty.Days; 5],
  fondness: [loyalty.Fondness; 5],
  alarms: [rating.Alarm; 5],
  hour: Hundredths,
) {
  var minds = List.filled_by(420, id => Mind { home: id % 3, temperament })
  minds[0] = Mind { home, temperament, loyalty: attachment }
  for id, days in memory {
    (minds[0].memory[id], minds[0].fondness[id]) = (days, min(fondness[id], 10 * days))
  }

  _ = check_card(stage(minds, [], alarms.map(alarm => Int(alarm)), F32(hour) / 100), 0)
}

test "with a diver in Old Thicket, every card is borne out, by day, by night and during the dawn" {
  set_time_limit(3m)
  var lagoon = Lagoon(each(1, 2, 3)), moves = 0
  if each(false, true) { _ = hang_torch_and_leave(edit lagoon, over_lone_rock) }
  put_diver(edit lagoon, lagoon.schools()[0].center())
  for _ in 0..10 {
    for hour in [F32(0.55), 0.99, 0.03, 0.3] {
      run_until(edit lagoon, hour)
      for fish in 0..420 {
        if check_card(lagoon, fish) { moves += 1 }
      }
    }
  }

  expect moves > 100
}
