// The whole living lagoon. It runs on the CPU, and knows nothing of how it's drawn.
//
// This file follows one step of time, from `run` down. The Lagoon's type comes last, with the
// claims that all of its methods have to keep. A new lagoon is made in stocking.stet, and the
// diver's deeds are in torch.stet and cairns.stet.
//
// SPEC.md has three rules. The code in rules/ proves what each kind of change does, and the claims
// here say when it's made:
// 1. Nutrients move in whole units without loss. See `bite` and `digest`.
// 2. Coral grows only from nutrients delivered to it. See `digest`.
// 3. A fish changes shelters only for one that it has seen and rates higher. See `follow_routine`
//    for the choice, and `look_about` and `raise_alarms` for what the fish goes by.
import random { Rng }
import shading { Vec2, vec2 }
import ../rules/loyalty { Mind, Society }
import ../rules/nutrients {
  FishId, Ledger, ShelterId, Store, belly_capacity, fish_count, shelter_limit,
}
import ../rules/rating { Temperament }
import ./barracuda { Barracuda }
import ./calendar { Calendar }
import ./diver { Diver }
import ./habitat { Habitat, Refusal }
import ./lure { Lure, heed_torch }
import ./routine { Hunters }
import ./school { School }
import ./seabed
import ./shelter { Shelter }
import ./snapper { Snapper }

part cairns, stocking, torch

// Swimming is only smooth and stable in steps up to this long.
const longest_step: F32 = 0.125

// Looking about, digesting and growing are slow, so they happen once a tick.
const tick_seconds: F32 = 0.25

// In each tick that a fish spends at rest, this is the chance that it passes a unit, and this share
// of those units drift past the coral. A frightened fish's all do.
const digestion_chance = 0.05
const spilled_share = 0.15

// A school is disturbed while more than one in this many of its fish are frightened at home.
const disturbed_one_in = 25

// In each tick that a school is disturbed, this is the chance that its alarm rises by one.
const alarm_chance = 0.35

// The page calls this once a frame, with however many of the lagoon's seconds have passed.
pub fn Lagoon.run(edit self, seconds: F32) {
  @transfers.clear()
  steps = (seconds / longest_step).ceil().to_int_clamped()
  for _ in 0..steps { @step(seconds / F32(steps)) }
}

// The clock moves on, then the barracuda, and then each fish acts and swims. Last comes a tick, if
// one is due.
fn Lagoon.step(edit self, seconds: F32) {
  // An F32 would be too coarse to count hours of seconds.
  @time = shading.modulo(@time + seconds, 8000)
  if @calendar.advance(seconds) {
    @society.pass_day()
    @barracuda.plan_day(@calendar.day, @society.residents, edit @rng)
  }

  schools = @schools()
  @barracuda.swim(schools, @calendar, seconds)
  (intruders, lure) = ([@diver.intruder(), @barracuda.intruder()], @lure())
  for id in 0..fish_count {
    @follow_routine(id, seconds)
    edit fish = @snappers[id]
    fish.swim(routine.goal_of(fish, schools[@society.home_of(id)], lure, @time), intruders, seconds)
  }

  @until_tick -= seconds
  if @until_tick <= 0 {
    @until_tick += tick_seconds
    @tick(schools)
  }
}

pub fn Lagoon.schools(self) -> List<School> {
  claim @lies_under(result)

  @habitat.shelters.map(
    place => School(place, @habitat.coral(place.id), @society.residents[place.id], @calendar.day)
  )
}

// Each school hovers over the shelter that has its number.
spec fn Lagoon.lies_under(self, schools: [School]) -> Bool {
  schools.size == @habitat.shelters.size
    and (every id, school in schools { identical(school.foot, @habitat.shelters[id].at) })
}

// A fish forages while it's out, and chooses its shelter as it comes in.
fn Lagoon.follow_routine(edit self, id: FishId, seconds: F32) {
  spec fish_before = old @snappers[id]
  spec is_coming_in = fish_before.activity is not :sheltering
    and routine.is_time_to_shelter(fish_before, old @calendar.hour)

  // Rule 3: a fish chooses a shelter once each time that it comes in, and at no other time.
  claim Society.choose.calls.size == (if is_coming_in { 1 } else { 0 })
  claim before Society.choose(_, chooser, _) { chooser == id }
  claim if is_coming_in { @snappers[id].activity is :sheltering }

  // Rule 3: only this fish can end up with a new home, which is one that it remembered and rated
  // higher.
  spec society = old @society
  spec ledger = old @habitat.ledger
  claim every fish in 0..fish_count {
    spec left = society.minds[fish].home
    spec joined = @society.minds[fish].home
    joined == left
      or (fish == id
        and society.minds[id].memory[joined] > 0
        and society.rating(id, joined, ledger) > society.rating(id, left, ledger))
  }

  // Rule 1: only a fish that's out hunting, or following the torch, eats.
  claim before Lagoon.bite(_, eater) {
    eater == id and fish_before.activity is :hunting(_, _) | :following
  }

  edit fish = @snappers[id]
  if not routine.is_time_to_shelter(fish, @calendar.hour) {
    if routine.forage(edit fish, @habitat, edit @hunters, seconds, edit @rng) { @bite(id) }
  } else if fish.activity is not :sheltering {
    @society.choose(id, @habitat.ledger)
    fish.activity = :sheltering
  }
}

fn Lagoon.bite(edit self, id: FishId) {
  spec before = old @habitat.ledger
  spec under = seabed.patch_at(old @snappers[id].foot())
  spec eaten = if before.meadow[under] > 0 and before.bellies[id] < belly_capacity { 1 } else { 0 }

  // Rule 1: a fish with room for it takes one unit from the patch under it, and nothing else moves.
  claim every store: Store {
    @habitat.ledger.amount(store) - before.amount(store)
      == (if store == :belly(id) { eaten } else if store == :meadow(under) { -eaten } else { 0 })
  }

  fish = @snappers[id]
  if @habitat.ledger.pass(:meadow(seabed.patch_at(fish.foot())), :belly(id)) {
    @transfers.push(Transfer { from: fish.foot(), to: fish.at, is_gift: false })
  }
}

// The grass grows and the coral wears away. Then each fish heeds the torch, looks about and
// digests, and any school that's frightened raises its shelter's alarm.
fn Lagoon.tick(edit self, schools: [School]) {
  proved require @lies_under(schools)

  // No fish is left out.
  claim every fish in 0..fish_count {
    Lagoon.look_about(id: fish) called and Lagoon.digest(id: fish) called
  }

  @habitat.step(tick_seconds, edit @rng)
  @hunters = Hunters.among(@snappers)
  lure = if @is_torch_shining() { some(@lure()) } else { none }
  for id in 0..fish_count {
    // This is found without help, but only by a long search.
    invariant every fish in 0..id {
      Lagoon.look_about(id: fish) called and Lagoon.digest(id: fish) called
    }

    heed_torch(edit @snappers[id], lure, tick_seconds, edit @rng)
    @look_about(id)
    @digest(id, schools)
  }

  @raise_alarms(schools)
}

fn Lagoon.look_about(edit self, id: FishId) {
  spec lagoon = old self

  // Rule 3: the fish notices just the shelters that are within sight of where it is.
  claim before Society.notice(_, fish, shelter) {
    fish == id
      and (any place in lagoon.habitat.shelters {
        place.id == shelter and lagoon.is_in_sight(id, place)
      })
  }

  claim every place in lagoon.habitat.shelters {
    if lagoon.is_in_sight(id, place) { @society.minds[id].memory[place.id] == 7 }
  }

  // Rule 3: it grows fond of just those that it sees by torchlight.
  claim before Society.charm(_, fish, shelter) {
    fish == id
      and lagoon.lights_for(id, shelter)
      and (any place in lagoon.habitat.shelters {
        place.id == shelter and lagoon.is_in_sight(id, place)
      })
  }

  claim every place in lagoon.habitat.shelters {
    if lagoon.is_in_sight(id, place) and lagoon.lights_for(id, place.id) {
      Society.charm(fish: id, shelter: place.id) called
    }
  }

  foot = @snappers[id].foot()
  is_in_torchlight = @snappers[id].activity is :following and @is_torch_shining()
  for place in @habitat.shelters {
    if not place.is_visible_from(@habitat.coral(place.id), foot) { continue }
    @society.notice(id, place.id)
    if is_in_torchlight and (@torch_hung_on is none or @torch_hung_on == place.id) {
      @society.charm(id, place.id)
    }
  }
}

spec fn Lagoon.is_in_sight(self, fish: FishId, place: Shelter) -> Bool {
  place.is_visible_from(@habitat.ledger.corals[place.id], @snappers[fish].foot())
}

// Whether this fish is following the shining torch, and that's held or else hangs on this shelter.
spec fn Lagoon.lights_for(self, fish: FishId, shelter: ShelterId) -> Bool {
  @snappers[fish].activity is :following
    and @diver.is_torch_on
    and @calendar.hour > 0.57
    and (if @torch_hung_on is some(host) { host == shelter })
}

fn Lagoon.digest(edit self, id: FishId, schools: [School]) {
  proved require @lies_under(schools)

  // Rules 1 and 2: a fish passes a unit only while it rests in its own school. The unit goes into
  // the water, or else the fish is calm and it goes to the coral of that fish's home.
  claim before Ledger.pass(_, from, to) {
    spec body = old @snappers[id]
    spec shelter = old @society.minds[id].home
    from == :belly(id)
      and body.activity is :sheltering
      and schools[shelter].holds(body)
      and (to == :water or (to == :coral(shelter) and not body.is_frightened()))
  }

  // Rule 2: only that coral can gain, and by no more than this fish has lost.
  spec before = old @habitat.ledger
  claim every shelter in 0..shelter_limit {
    spec lost = before.bellies[id] - @habitat.ledger.bellies[id]
    @habitat.ledger.corals[shelter] - before.corals[shelter]
      <= (if shelter == @society.minds[id].home { lost } else { 0 })
  }

  (fish, home) = (@snappers[id], @society.home_of(id))
  if not schools[home].holds(fish) or not @rng.chance(digestion_chance) { return }
  if fish.is_frightened() or @rng.chance(spilled_share) {
    _ = @habitat.ledger.pass(:belly(id), :water)
  } else if @habitat.ledger.pass(:belly(id), :coral(home)) {
    branch = fish.at.mix(@habitat.shelters[home].at, 0.3) + vec2(0, 3)
    @transfers.push(Transfer { from: fish.at, to: branch, is_gift: true })
  }
}

fn Lagoon.raise_alarms(edit self, schools: [School]) {
  spec lagoon = old self

  // Rule 3: a shelter is disturbed only while more than a few of its fish are frightened there.
  claim before Society.disturb(_, shelter) {
    lagoon.count_frightened(lagoon.snappers, shelter, schools) * 25
      > lagoon.society.residents[shelter]
  }

  var frightened = [0; shelter_limit]
  for done, fish in @snappers {
    invariant every id in 0..shelter_limit {
      frightened[id] == @count_frightened(@snappers[..done], id, schools)
    }

    home = @society.home_of(fish.id)
    if fish.is_frightened() and schools[home].has_at_home(fish) { frightened[home] += 1 }
  }

  for id, count in frightened {
    if count * disturbed_one_in > @society.residents[id] and @rng.chance(alarm_chance) {
      @society.disturb(id)
    }
  }
}

// How many of these fish are frightened while they're at home at this shelter.
spec fn Lagoon.count_frightened(self, among: [Snapper], shelter: Int, schools: [School]) -> Int {
  among.count(
    fish => @society.minds[fish.id].home == shelter
      and fish.is_frightened()
      and shelter < schools.size
      and schools[shelter].has_at_home(fish)
  )
}

// A unit that a fish has just taken from the meadow, or given to its coral.
pub data Transfer { from: Vec2, to: Vec2, is_gift: Bool }

// `transfers` has those of the latest call of `run`. `time` is in seconds, and only sets the rhythm
// of the swaying. `torch_hung_on` is none while the diver has the torch.
pub type Lagoon {
  pub readonly habitat: Habitat,
  pub readonly society: Society,
  pub readonly snappers: List<Snapper>,
  pub readonly calendar: Calendar = Calendar {},
  pub readonly barracuda: Barracuda = Barracuda {},
  pub readonly transfers: List<Transfer> = [],
  pub readonly torch_hung_on: ShelterId? = none,
  pub diver: Diver = Diver {},
  hunters: Hunters = Hunters.among([]),
  time: F32 = 0,
  until_tick: F32 = 0,
  rng: Rng,
}
  // Rules 1 and 2: nutrients move only by `Ledger.pass`, whose own claims say that none is lost and
  // that coral grows only from a fish's belly.
  //
  // A store gains only if a unit is passed to it, and loses only if one is passed from it. This
  // refuses a new function in rules/ that would change or rebuild the Ledger in some other way.
  claim every method {
    every store: Store {
      spec gain = @habitat.ledger.amount(store) - (old @habitat.ledger).amount(store)
      (gain <= 0 or Ledger.pass(to: store) called)
        and (gain >= 0 or Ledger.pass(from: store) called)
    }
  }
  // Rule 3: a fish's mind changes only by the Society's methods, whose own claims say that it moves
  // only to a shelter that it has seen and rates higher.
  //
  // A fish moves only by choosing, a memory grows only by noticing, and an alarm rises only by a
  // disturbance. Only the passing of a day builds loyalty, or fades those two at a shelter that's
  // still standing.
  claim every method {
    every id in 0..fish_count {
      spec mind = @society.minds[id]
      spec before = (old @society).minds[id]
      Society.choose(fish: id) called
        or (mind.home == before.home
          and (mind.loyalty == before.loyalty or Society.pass_day called))
    }
  }
  claim every method {
    every id in 0..fish_count {
      every place in 0..shelter_limit {
        spec gain = @society.minds[id].memory[place] - (old @society).minds[id].memory[place]
        (gain <= 0 or Society.notice(fish: id, shelter: place) called)
          and (gain >= 0 or Society.pass_day called or place >= @habitat.shelters.size)
      }
    }
  }
  claim every method {
    every place in 0..shelter_limit {
      spec rise = @society.alarms[place] - (old @society).alarms[place]
      (rise <= 0 or Society.disturb(shelter: place) called)
        and (rise >= 0 or Society.pass_day called or place >= @habitat.shelters.size)
    }
  }
  // A fondness grows only by `charm`, and fades only as a day passes, unless its shelter is gone.
  claim every method {
    every id in 0..fish_count {
      every place in 0..shelter_limit {
        spec gain = @society.minds[id].fondness[place] - (old @society).minds[id].fondness[place]
        (gain <= 0 or Society.charm(fish: id, shelter: place) called)
          and (gain >= 0 or Society.pass_day called or place >= @habitat.shelters.size)
      }
    }
  }
  // It grows by at most 30 from one dawn to the next, however many calls that takes.
  claim every method {
    every id in 0..fish_count {
      every place in 0..shelter_limit {
        Society.pass_day called
          or most_fondness_by_dawn(@society.minds[id], place)
            <= most_fondness_by_dawn((old @society).minds[id], place)
      }
    }
  }
  // No fish comes in without choosing.
  claim every method {
    every id in 0..fish_count {
      @snappers[id].activity is not :sheltering
        or (old @snappers)[id].activity is :sheltering
        or Society.choose(fish: id) called
    }
  }
  // Memories fade once for each day of the calendar, so none outlasts its week or is cut short.
  claim @society.day.number == @calendar.day
  // All three rules rely on each number naming the right fish or shelter.
  //
  // Each mind and each belly has one body, so no fish sees or eats for another.
  claim @snappers.size == fish_count and (every id, fish in @snappers { fish.id == id })
  // No fish lives at or remembers a cairn that isn't standing, and no coral or alarm waits there.
  // So each new cairn is bare, calm, empty and unknown.
  claim every fish in 0..fish_count { @society.minds[fish].home < @habitat.shelters.size }
  claim every shelter in @habitat.shelters.size..shelter_limit {
    @habitat.ledger.corals[shelter] == 0
      and @society.alarms[shelter] == 0
      and (every fish in 0..fish_count { @society.minds[fish].memory[shelter] == 0 })
  }
  // Nor does the torch hang on one.
  claim if @torch_hung_on is some(host) { host < @habitat.shelters.size }
  // Apart from taking back a cairn, nothing removes, moves or renames a shelter.
  claim every method except [take_back_cairn] {
    spec before = (old @habitat).shelters
    @habitat.shelters.size >= before.size
      and (every id, place in before { identical(@habitat.shelters[id], place) })
  }

// How fond this fish could be of this shelter by the end of the night. It can still gain 30, unless
// it has seen the shelter by torchlight tonight.
spec fn most_fondness_by_dawn(mind: Mind, shelter: ShelterId) -> Int {
  mind.fondness[shelter] + (if mind.is_charmed[shelter] { 0 } else { 30 })
}

// Whether every store, home, loyalty, memory, fondness and alarm is the same in both.
pub spec fn Lagoon.agrees_with(self, other: Lagoon) -> Bool {
  identical(@habitat.ledger, other.habitat.ledger) and identical(@society, other.society)
}
