// What a snapper thinks of a shelter, from its room, its company and recent disturbances.

// Even a bare rock has a few crevices.
const room_in_bare_rock = 12
const coral_per_fish = 56

// Beyond these, more room or more neighbors make no difference to a fish.
const ample_room = 20
const ample_company = 24

pub const max_alarm = 100

pub type Alarm = Int where 0 <= it <= max_alarm
pub type Leaning = Int where 1 <= it <= 3
pub type Headcount = Int where 0 <= it <= 1_000_000

pub data Temperament { sociability: Leaning, timidity: Leaning }

// A shelter as one fish finds it. `neighbors` leaves out that fish itself.
pub data Prospect { coral: Size, neighbors: Headcount, alarm: Alarm }

// How many fish a shelter with this much coral can hide.
pub fn room_in(coral: Size) -> Size { room_in_bare_rock + coral / coral_per_fish }

pub fn Temperament.rate(self, prospect: Prospect) -> Int {
  spare_room = room_in(prospect.coral) - prospect.neighbors
  2 * min(spare_room, ample_room)
    + @sociability * min(prospect.neighbors, ample_company)
    - @timidity * prospect.alarm
}

// No fish likes a shelter less for having more coral, and every fish likes it less for being more
// disturbed.
pub proof fn prefers_coral_and_calm(temperament: Temperament, a: Prospect, b: Prospect) {
  require a.neighbors == b.neighbors
  claim if a.coral >= b.coral and a.alarm == b.alarm { temperament.rate(a) >= temperament.rate(b) }
  claim if a.coral == b.coral and a.alarm > b.alarm { temperament.rate(a) < temperament.rate(b) }
}

// Room and company really count: a fish in a crowd prefers a shelter that has room for it, and a
// fish with few neighbors on a reef prefers to have more.
pub proof fn prefers_room_and_company(temperament: Temperament, a: Prospect, b: Prospect) {
  require a.alarm == b.alarm
  claim if a.neighbors == b.neighbors and room_in(b.coral) <= b.neighbors < room_in(a.coral) {
    temperament.rate(a) > temperament.rate(b)
  }

  claim if a.coral == b.coral >= 2000 and 20 >= a.neighbors > b.neighbors {
    temperament.rate(a) > temperament.rate(b)
  }
}

test "a rating adds up room and company, less the alarm" {
  fish = Temperament { sociability: 2, timidity: 3 }
  expect fish.rate(Prospect { coral: 0, neighbors: 0, alarm: 0 }) == 24
  expect fish.rate(Prospect { coral: 560, neighbors: 10, alarm: 5 }) == 24 + 20 - 15
  expect fish.rate(Prospect { coral: 9600, neighbors: 100, alarm: 0 }) == 40 + 48
}

test "an overfull shelter is worse than an empty one" {
  fish = Temperament { sociability: 3, timidity: 1 }
  empty = fish.rate(Prospect { coral: 0, neighbors: 0, alarm: 0 })
  expect fish.rate(Prospect { coral: 0, neighbors: 60, alarm: 0 }) < empty
}
