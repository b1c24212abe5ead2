// Where each snapper lives, which shelters it remembers and is fond of, and when it moves. Other
// modules can only change a Society through these methods, and only `choose` changes a fish's home.
import ./nutrients { FishId, Ledger, ShelterId, fish_count, shelter_limit }
import ./rating { Alarm, Prospect, Temperament, max_alarm }

pub const memory_days = 7
pub const max_loyalty = 30
pub const max_fondness = 70

const fondness_gained = 30
const fondness_lost = 10

pub type Days = Int where 0 <= it <= memory_days
pub type Loyalty = Int where 0 <= it <= max_loyalty
pub type Fondness = Int where 0 <= it <= max_fondness

// `memory` has the days that are left until the fish forgets each shelter. `loyalty` is the margin
// by which another shelter has to beat its home, and builds up while it stays. `is_charmed` says
// which shelters it has already seen by torchlight tonight.
pub data Mind {
  home: ShelterId,
  temperament: Temperament,
  loyalty: Loyalty = 0,
  memory: [Days; shelter_limit] = [0; shelter_limit],
  fondness: [Fondness; shelter_limit] = [0; shelter_limit],
  is_charmed: [Bool; shelter_limit] = [false; shelter_limit],
}

pub fn Mind.remembers(self, shelter: ShelterId) -> Bool { @memory[shelter] > 0 }

pub fn Mind.knows(self, shelter: ShelterId) -> Bool { shelter == @home or @remembers(shelter) }

pub fn Mind.is_fond_of(self, shelter: ShelterId) -> Bool { @fondness[shelter] > 0 }

fn Mind.pass_day(edit self) {
  claim @home == old @home and @temperament == old @temperament
  claim @loyalty == min(old @loyalty + 3, max_loyalty)
  claim every shelter in 0..shelter_limit {
    @memory[shelter] == max((old @memory)[shelter] - 1, 0)
      and @fondness[shelter] == max((old @fondness)[shelter] - 10, 0)
      and not @is_charmed[shelter]
  }

  @loyalty = min(@loyalty + 3, max_loyalty)
  for edit days in @memory { days = max(days - 1, 0) }
  for edit fondness in @fondness { fondness = cooled(fondness) }
  @is_charmed = [false; shelter_limit]
}

fn faded(alarm: Alarm) -> Alarm { alarm * 5 / 6 }

fn cooled(fondness: Fondness) -> Fondness { max(fondness - fondness_lost, 0) }

// The day on which a fish will next choose.
pub type When = today | tomorrow

// All that a fish weighs when it chooses. A shelter that it doesn't know then has no rating.
// Each rating includes that shelter's `fondness`.
pub data Outlook {
  home: ShelterId,
  loyalty: Loyalty,
  ratings: [Int?; shelter_limit],
  fondness: [Fondness; shelter_limit],
}

pub fn Outlook.choice(self) -> ShelterId {
  home_rating = @ratings[@home] else panic("a fish always knows its home")
  var best = @home, to_beat = home_rating + @loyalty
  for shelter in 0..shelter_limit {
    if @ratings[shelter] is some(score) and score > to_beat { (best, to_beat) = (shelter, score) }
  }

  best
}

pub spec data Day { number: Int }

// It can't be copied, so no code can keep an earlier one and put it back. `day` counts the days by
// which its memories have faded, starting from 1, so that a claim can hold it to the calendar.
pub unique type Society {
  pub readonly minds: List<Mind>,
  pub readonly residents: List<Size>,
  pub readonly alarms: List<Alarm>,
  pub readonly day: ProofOnly<Day> = proof_only(Day { number: 1 }),
}
  where minds.size == fish_count
    and residents.size == shelter_limit
    and alarms.size == shelter_limit
  // The company that a fish counts on is really there.
  claim every shelter in 0..shelter_limit {
    @residents[shelter] == @minds.count(mind => mind.home == shelter)
  }
  // Fondness fades at least as fast as memory, so a fish has none for a shelter that it's
  // forgotten.
  claim every fish in 0..fish_count {
    every shelter in 0..shelter_limit {
      @minds[fish].fondness[shelter] <= 10 * @minds[fish].memory[shelter]
    }
  }
  // A fish keeps tonight's fondness until dawn, so forgetting a shelter makes no room for more.
  claim every fish in 0..fish_count {
    every shelter in 0..shelter_limit {
      if @minds[fish].is_charmed[shelter] { @minds[fish].fondness[shelter] >= 30 }
    }
  }
  // Each thing has just the causes that are listed here, whatever methods are added.
  claim every method except [choose] {
    every fish in 0..fish_count { @minds[fish].home == (old @minds)[fish].home }
  }
  claim every method except [notice, pass_day, forget] {
    every fish in 0..fish_count { @minds[fish].memory == (old @minds)[fish].memory }
  }
  claim every method except [choose, pass_day] {
    every fish in 0..fish_count { @minds[fish].loyalty == (old @minds)[fish].loyalty }
  }
  claim every method except [charm, pass_day, forget] {
    every fish in 0..fish_count {
      @minds[fish].fondness == (old @minds)[fish].fondness
        and @minds[fish].is_charmed == (old @minds)[fish].is_charmed
    }
  }
  claim every method except [disturb, pass_day, forget] { @alarms == old @alarms }
  claim every method except [pass_day] { @day == old @day }
  claim every method {
    every fish in 0..fish_count { @minds[fish].temperament == (old @minds)[fish].temperament }
  }

pub fn Society.new(take minds: List<Mind>) -> Society {
  require minds.size == fish_count
  require every mind in minds {
    every shelter in 0..shelter_limit {
      mind.fondness[shelter] <= 10 * mind.memory[shelter]
        and (if mind.is_charmed[shelter] { mind.fondness[shelter] >= 30 })
    }
  }

  claim result.minds == minds and result.alarms.all(alarm => alarm == 0)

  residents: List<Size> =
    List.filled_by(shelter_limit, shelter => minds.count(mind => mind.home == shelter))
  Society { minds, residents, alarms: List.filled(shelter_limit, 0) }
}

pub fn Society.home_of(self, fish: FishId) -> ShelterId { @minds[fish].home }

// A fish has just laid eyes on a shelter. Nothing else puts one in its memory.
pub fn Society.notice(edit self, fish: FishId, shelter: ShelterId) {
  claim every id in 0..fish_count {
    every place in 0..shelter_limit {
      @minds[id].memory[place]
        == (if id == fish and place == shelter {
          memory_days
        } else {
          (old @minds)[id].memory[place]
        })
    }
  }

  @minds[fish].memory[shelter] = memory_days
}

// A fish has just seen a shelter by torchlight. Only the first time in a night counts.
pub fn Society.charm(edit self, fish: FishId, shelter: ShelterId) {
  proved require @minds[fish].memory[shelter] == memory_days
  claim every id in 0..fish_count {
    every place in 0..shelter_limit {
      spec before = (old @minds)[id]
      spec is_first = id == fish and place == shelter and not before.is_charmed[place]
      @minds[id].is_charmed[place] == (is_first or before.is_charmed[place])
        and @minds[id].fondness[place]
          == (if is_first { min(before.fondness[place] + 30, 70) } else { before.fondness[place] })
    }
  }

  edit mind = @minds[fish]
  if mind.is_charmed[shelter] { return }
  mind.is_charmed[shelter] = true
  mind.fondness[shelter] = min(mind.fondness[shelter] + fondness_gained, max_fondness)
}

pub fn Society.disturb(edit self, shelter: ShelterId) {
  claim identical(@minds, old @minds)
  claim every place in 0..shelter_limit {
    spec before = (old @alarms)[place]
    @alarms[place] == (if place == shelter and before < max_alarm { before + 1 } else { before })
  }

  @alarms[shelter] = min(@alarms[shelter] + 1, max_alarm)
}

// A shelter is gone, and the next one to have its number will be new to every fish.
pub fn Society.forget(edit self, shelter: ShelterId) {
  claim every fish in 0..fish_count {
    every place in 0..shelter_limit {
      spec mind = @minds[fish]
      spec before = (old @minds)[fish]
      mind.memory[place] == (if place == shelter { 0 } else { before.memory[place] })
        and mind.fondness[place] == (if place == shelter { 0 } else { before.fondness[place] })
        and mind.is_charmed[place] == (place != shelter and before.is_charmed[place])
    }
  }

  claim every place in 0..shelter_limit {
    @alarms[place] == (if place == shelter { 0 } else { (old @alarms)[place] })
  }

  @alarms[shelter] = 0
  for edit mind in @minds {
    (mind.memory[shelter], mind.fondness[shelter], mind.is_charmed[shelter]) = (0, 0, false)
  }
}

// Alarms, memories and fondness fade, and habits deepen.
pub fn Society.pass_day(edit self) {
  claim @day.number == old @day.number + 1
  claim every fish in 0..fish_count {
    every shelter in 0..shelter_limit {
      @minds[fish].memory[shelter] == max((old @minds)[fish].memory[shelter] - 1, 0)
    }
  }

  claim every fish in 0..fish_count {
    @minds[fish].loyalty == min((old @minds)[fish].loyalty + 3, max_loyalty)
  }

  // Every fondness falls by 10, and can grow again in the coming night.
  claim every fish in 0..fish_count {
    every shelter in 0..shelter_limit {
      @minds[fish].fondness[shelter] == max((old @minds)[fish].fondness[shelter] - 10, 0)
        and not @minds[fish].is_charmed[shelter]
    }
  }

  // No disturbance is held against a shelter for ever.
  claim every shelter in 0..shelter_limit {
    @alarms[shelter] == 0 or @alarms[shelter] < (old @alarms)[shelter]
  }

  // But half of it, rounded down, is still there in the morning when the fish choose.
  claim every shelter in 0..shelter_limit { @alarms[shelter] >= (old @alarms)[shelter] / 2 }

  // Each fish now weighs just what was foreseen for it.
  claim every ledger: Ledger {
    every fish in 0..fish_count {
      @outlook(:today, fish, ledger) == (old self).outlook(:tomorrow, fish, ledger)
    }
  }

  @day = proof_only(Day { number: @day.number + 1 })
  for edit alarm in @alarms { alarm = faded(alarm) }
  for edit mind in @minds { mind.pass_day() }
}

// What a fish thinks of a shelter right now, or will once the alarm and its fondness have faded
// overnight.
pub fn Society.rating(
  self,
  fish: FishId,
  shelter: ShelterId,
  ledger: Ledger,
  when: When = :today,
) -> Int {
  spec sharing = @minds.count(other => other.home == shelter)
  spec liking = max(@minds[fish].fondness[shelter] - (if when == :today { 0 } else { 10 }), 0)
  claim result
    == liking + @minds[fish].temperament.rate(Prospect {
      coral: ledger.corals[shelter],
      neighbors: if @minds[fish].home == shelter { sharing - 1 } else { sharing },
      alarm: if when == :today { @alarms[shelter] } else { faded(@alarms[shelter]) },
    })

  mind = @minds[fish]
  neighbors = @residents[shelter] - (if mind.home == shelter { 1 } else { 0 })
  alarm = if when == :tomorrow { faded(@alarms[shelter]) } else { @alarms[shelter] }
  fondness = if when == :tomorrow { cooled(mind.fondness[shelter]) } else { mind.fondness[shelter] }
  mind.temperament.rate(Prospect { coral: ledger.corals[shelter], neighbors, alarm }) + fondness
}

// Tomorrow's outlook has today's coral and company, since those depend on the other fish.
pub fn Society.outlook(self, when: When, fish: FishId, ledger: Ledger) -> Outlook {
  spec present = @minds[fish]
  spec dawns = if when == :tomorrow { 1 } else { 0 }
  claim result.home == present.home
  claim result.loyalty == min(present.loyalty + 3 * dawns, max_loyalty)
  claim every shelter in 0..shelter_limit {
    result.fondness[shelter] == max(present.fondness[shelter] - 10 * dawns, 0)
  }

  claim every shelter in 0..shelter_limit {
    if shelter == present.home or present.memory[shelter] > dawns {
      result.ratings[shelter] == @rating(fish, shelter, ledger, when: when)
    } else {
      result.ratings[shelter] is none
    }
  }

  var mind = @minds[fish], ratings: [Int?; shelter_limit] = [none; shelter_limit]
  if when == :tomorrow { mind.pass_day() }
  for shelter in 0..shelter_limit {
    if mind.knows(shelter) {
      ratings[shelter] = @rating(fish, shelter, ledger, when: when)
    }
  }

  Outlook { home: mind.home, loyalty: mind.loyalty, ratings, fondness: mind.fondness }
}

// A fish picks its shelter for the day. Fish choose one at a time, so each finds the room and the
// company that the earlier ones have left.
pub fn Society.choose(edit self, fish: FishId, ledger: Ledger) {
  spec before = old self
  spec mind = before.minds[fish]
  spec home_rating = before.rating(fish, mind.home, ledger)

  // It moves only to a shelter that it has seen and now rates higher.
  claim if @minds[fish].home != mind.home {
    mind.memory[@minds[fish].home] > 0
      and before.rating(fish, @minds[fish].home, ledger) > home_rating
  }

  // It moves just when such a shelter outweighs its loyalty, and then to the best that it knows.
  claim (@minds[fish].home != mind.home) == (any shelter in 0..shelter_limit {
    mind.memory[shelter] > 0 and before.rating(fish, shelter, ledger) > home_rating + mind.loyalty
  })

  claim every shelter in 0..shelter_limit {
    if @minds[fish].home != mind.home and mind.memory[shelter] > 0 {
      before.rating(fish, shelter, ledger) <= before.rating(fish, @minds[fish].home, ledger)
    }
  }

  // Of two that it rates alike, it takes the one with the lower number.
  claim every shelter in 0..@minds[fish].home {
    if @minds[fish].home != mind.home and mind.memory[shelter] > 0 {
      before.rating(fish, shelter, ledger) < before.rating(fish, @minds[fish].home, ledger)
    }
  }

  // It does as its outlook said.
  claim @minds[fish].home == before.outlook(:today, fish, ledger).choice()

  // Loyalty is to one shelter, so it starts again after a move.
  claim @minds[fish].loyalty == (if @minds[fish].home == mind.home { mind.loyalty } else { 0 })

  // Nobody else moves.
  claim every other in 0..fish_count { other == fish or @minds[other] == before.minds[other] }

  (home, best) = (@minds[fish].home, @outlook(:today, fish, ledger).choice())
  if best == home { return }
  @residents[home] -= 1
  @residents[best] += 1
  @minds[fish].home = best
  @minds[fish].loyalty = 0
}
