// The places and the diver's deeds that tests all over the project set their scenes with. Each
// place is where the diver is, which is some way above the seabed.
import shading { Vec2, vec2 }
import ../rules/nutrients { ShelterId }
import ./calendar { day_seconds }
import ./diver { Diver }
import ./lagoon { Lagoon }
import ./shelter { Shelter }

pub const starting_place = Diver {}.at

// A diver here is clear of every school and every hunter.
pub const open_water = vec2(100, 15)

pub const over_lone_rock = vec2(104, 84)
pub const over_far_rock = vec2(62, 42)

// A cairn can be built from each of these, whichever of the others are standing.
pub const middle_site = vec2(90, 61)
pub const far_left_site = vec2(16, 44)
pub const far_right_site = vec2(175, 44)
pub const left_site = vec2(38, 51)
pub const cairn_sites = [middle_site, far_left_site, far_right_site, left_site]

// The diver is at rest here at once, with the torch's switch as it was.
pub fn put_diver(edit lagoon: Lagoon, at: Vec2) {
  lagoon.diver = Diver { at, target: at, is_torch_on: lagoon.diver.is_torch_on }
}

pub fn build_at(edit lagoon: Lagoon, site: Vec2) -> Shelter {
  put_diver(edit lagoon, site)
  lagoon.build_cairn()
}

// The diver hangs the torch from here, switches it on and leaves for open water. Returns the
// shelter that has the torch.
pub fn hang_torch_and_leave(edit lagoon: Lagoon, from: Vec2) -> ShelterId {
  put_diver(edit lagoon, from)
  host = lagoon.hang_torch() else panic("the diver is beside a shelter")
  lagoon.diver.is_torch_on = true
  put_diver(edit lagoon, open_water)
  host.id
}

pub fn build_lit_cairn_and_leave(edit lagoon: Lagoon, site: Vec2) -> ShelterId {
  _ = build_at(edit lagoon, site)
  hang_torch_and_leave(edit lagoon, site)
}

// The diver switches the torch off, and hovers in a cairn's school until the moment when its last
// fish has moved out.
pub fn empty_cairn(edit lagoon: Lagoon, id: ShelterId) {
  expect lagoon.society.residents[id] > 20
  lagoon.diver.is_torch_on = false
  put_diver(edit lagoon, lagoon.schools()[id].center())
  while lagoon.society.residents[id] > 0 {
    expect lagoon.calendar.day < 40
    lagoon.run(0.125)
  }
}

// Runs on to the next time that the day reaches this hour.
pub fn run_until(edit lagoon: Lagoon, hour: F32) {
  lagoon.run(shading.fract(hour - lagoon.calendar.hour) * day_seconds)
}
