// Every fish lives on shelter 0, which is a bare rock and so is badly overcrowded.
fn crowded() -> Society {
  mind = Mind { home: 0, temperament: Temperament { sociability: 2, timidity: 2 } }
  Society(List.filled(fish_count, mind))
}

test "a fish stays in a crowd until it has seen somewhere better" {
  var society = crowded()
  society.choose(5, Ledger())
  expect society.minds[5].home == 0

  society.notice(5, 3)
  society.choose(5, Ledger())
  expect society.minds[5].home == 3
  expect society.residents == [419, 0, 0, 1, 0, 0, 0, 0, 0]
}

test "a shelter is forgotten after a week" {
  var society = crowded()
  society.notice(5, 3)
  for _ in 0..6 { society.pass_day() }
  expect society.minds[5].remembers(3)

  society.pass_day()
  society.choose(5, Ledger())
  expect society.minds[5].home == 0
}

test "of two shelters a fish takes the calmer, and then the one with company" {
  var society = crowded()
  for fish in 0..2 {
    for shelter in 1..3 { society.notice(fish, shelter) }
  }

  society.disturb(1)
  society.choose(0, Ledger())
  expect society.minds[0].home == 2

  society.pass_day()
  expect society.alarms[1] == 0
  society.minds[1].temperament.sociability = 3
  society.choose(1, Ledger())
  expect society.minds[1].home == 2
}

test "a settled fish puts up with a disturbance that drives a newcomer out" {
  for days_settled in [0, 10] {
    var society = crowded()
    society.notice(0, 1)
    society.choose(0, Ledger())
    for _ in 0..days_settled { society.pass_day() }

    society.notice(0, 2)
    for _ in 0..10 { society.disturb(1) }
    society.choose(0, Ledger())
    expect society.minds[0].home == (if days_settled == 0 { 2 } else { 1 })
  }
}

test "loyalty builds by 3 a day up to 30, and starts again when the fish moves" {
  var society = crowded()
  for loyalty in [3, 6, 9, 12, 15, 18, 21, 24, 27, 30, 30] {
    society.pass_day()
    society.choose(5, Ledger())
    expect society.minds[5].loyalty == loyalty
  }

  society.notice(5, 3)
  society.choose(5, Ledger())
  expect society.minds[5].home == 3 and society.minds[5].loyalty == 0
  expect society.minds[6].loyalty == 30
}

test "a fish stays for a lead that only equals its loyalty, and for a tie" {
  var society = crowded()
  society.minds[0].temperament.timidity = 1
  for shelter in 1..3 { society.notice(0, shelter) }
  society.choose(0, Ledger())
  society.choose(0, Ledger())
  expect society.minds[0].home == 1

  society.pass_day()
  for alarm in 1..=4 {
    society.disturb(1)
    society.choose(0, Ledger())
    expect society.minds[0].home == (if alarm <= 3 { 1 } else { 2 })
  }
}

test "an alarm stops at 100, loses a sixth each day, and is gone in three weeks" {
  var society = crowded()
  for _ in 0..150 { society.disturb(2) }
  expect society.alarms == [0, 0, 100, 0, 0, 0, 0, 0, 0]

  for alarm in [83, 69, 57] {
    society.pass_day()
    expect society.alarms[2] == alarm
  }

  for _ in 3..21 { society.pass_day() }
  expect society.alarms[2] == 0
}

test "seeing a shelter again starts its week again" {
  var society = crowded()
  society.notice(5, 3)
  for _ in 0..4 { society.pass_day() }
  society.notice(5, 3)
  for day in 1..=7 {
    society.pass_day()
    expect society.minds[5].remembers(3) == (day < 7)
  }
}

fn see_by_torchlight(edit society: Society, fish: FishId, shelter: ShelterId) {
  society.notice(fish, shelter)
  society.charm(fish, shelter)
}

test "fondness grows by 30 a night up to 70, however often the shelter is seen in that night" {
  var society = crowded()
  for fondness in [30, 50, 70, 70] {
    for _ in 0..3 { see_by_torchlight(edit society, 5, 3) }
    expect society.minds[5].fondness == [0, 0, 0, fondness, 0, 0, 0, 0, 0]
    society.pass_day()
  }

  expect society.minds.count(mind => mind.fondness.any(fondness => fondness > 0)) == 1
}

test "the greatest fondness is gone on the dawn when its shelter is forgotten" {
  var society = crowded()
  for _ in 0..3 {
    society.pass_day()
    see_by_torchlight(edit society, 5, 3)
  }

  for fondness in [60, 50, 40, 30, 20, 10, 0, 0] {
    society.pass_day()
    expect society.minds[5].fondness[3] == fondness
    expect society.minds[5].remembers(3) == (fondness > 0)
  }
}

test "of two rocks that are alike a fish takes the one that it's fond of, and stays as fond" {
  var society = crowded()
  society.notice(5, 1)
  see_by_torchlight(edit society, 5, 2)
  expect society.rating(5, 1, Ledger()) == 24 and society.rating(5, 2, Ledger()) == 54
  expect society.rating(5, 2, Ledger(), when: :tomorrow) == 44

  society.choose(5, Ledger())
  expect society.minds[5].home == 2 and society.minds[5].fondness[2] == 30
}

test "fondness for its home keeps a fish there through a disturbance" {
  var society = crowded()
  is_fond = each(false, true)
  for shelter in 1..3 { society.notice(0, shelter) }
  society.choose(0, Ledger())
  if is_fond { see_by_torchlight(edit society, 0, 1) }
  for _ in 0..15 { society.disturb(1) }
  society.choose(0, Ledger())
  expect society.minds[0].home == (if is_fond { 1 } else { 2 })
}
