// The lagoon's fixed supply of nutrients, counted in whole units. Other modules can only change a
// Ledger through `pass`, so the rules here hold whatever the fish and the diver do.

pub const supply = 35_000
pub const patch_count = 600
pub const fish_count = 420
pub const shelter_limit = 9

pub const patch_capacity = 30
pub const belly_capacity = 4
pub const coral_capacity = 10_500

pub type PatchId = Int where 0 <= it < patch_count
pub type FishId = Int where 0 <= it < fish_count
pub type ShelterId = Int where 0 <= it < shelter_limit

// A place where a unit can be. The tide keeps the water mixed, so it's all one store.
pub type Store = meadow(PatchId) | belly(FishId) | coral(ShelterId) | water

table can_flow(from: Store, to: Store) -> Bool {
  :water     | :meadow(_) => true
  :meadow(_) | :belly(_)  => true
  :belly(_)  | :coral(_)  => true
  :water     | _          => false
  _          | :water     => true
  _          | _          => false
}

table capacity(store: Store) -> Int {
  :meadow(_) => patch_capacity
  :belly(_)  => belly_capacity
  :coral(_)  => coral_capacity
  :water     => supply
}

// It can't be copied, so no code can keep an earlier one and put it back.
pub unique type Ledger {
  pub readonly meadow: List<Size>,
  pub readonly bellies: List<Size>,
  pub readonly corals: List<Size>,
  pub readonly water: Size,
} where meadow.size == patch_count and bellies.size == fish_count and corals.size == shelter_limit
  // No unit is ever made or lost.
  claim @meadow.sum() + @bellies.sum() + @corals.sum() + @water == supply
  // Coral gains no more than the fish have just lost, and the fish no more than the meadow has.
  claim every method {
    every shelter in 0..shelter_limit {
      @corals[shelter] - (old @corals)[shelter] <= max(old @bellies.sum() - @bellies.sum(), 0)
    }
  }
  claim every method {
    every fish in 0..fish_count {
      @bellies[fish] - (old @bellies)[fish] <= max(old @meadow.sum() - @meadow.sum(), 0)
    }
  }

// Every unit begins in the water, so even the first reefs have to be carried there by fish.
pub fn Ledger.new() -> Ledger {
  claim result.water == supply

  Ledger {
    meadow: List.filled(patch_count, 0),
    bellies: List.filled(fish_count, 0),
    corals: List.filled(shelter_limit, 0),
    water: supply,
  }
}

pub fn Ledger.amount(self, store: Store) -> Size {
  match store {
    :meadow(patch) => @meadow[patch]
    :belly(fish) => @bellies[fish]
    :coral(shelter) => @corals[shelter]
    :water => @water
  }
}

// Where each store gets its units from, and when it has room for another. This is for the claims,
// and leaves `can_flow` and `capacity` alone so that a slip in those isn't in the claims too.
spec fn Ledger.accepts(self, from: Store, to: Store) -> Bool {
  match to {
    :meadow(patch) => from is :water and @meadow[patch] < patch_capacity
    :belly(fish) => from is :meadow(_) and @bellies[fish] < belly_capacity
    :coral(shelter) => from is :belly(_) and @corals[shelter] < coral_capacity
    :water => from is not :water
  }
}

// Moves one unit, and returns whether it could.
pub fn Ledger.pass(edit self, from: Store, to: Store) -> Bool {
  claim result == (old @amount(from) > 0 and old @accepts(from, to))
  claim if not result { identical(self, old self) }
  claim if result {
    @amount(from) == old @amount(from) - 1 and @amount(to) == old @amount(to) + 1
  }

  claim every other: Store {
    other == from or other == to or @amount(other) == (old self).amount(other)
  }

  // A coral grows only by a unit that has just left a fish's belly for that very coral.
  claim every shelter in 0..shelter_limit {
    if @corals[shelter] > (old @corals)[shelter] {
      @corals[shelter] == (old @corals)[shelter] + 1
        and to == :coral(shelter)
        and from is :belly(fish)
        and @bellies[fish] == (old @bellies)[fish] - 1
    }
  }

  if not can_flow(from, to) or @amount(from) == 0 or @amount(to) >= capacity(to) { return false }

  match from {
    :meadow(patch) => @meadow[patch] -= 1
    :belly(fish) => @bellies[fish] -= 1
    :coral(shelter) => @corals[shelter] -= 1
    :water => @water -= 1
  }

  match to {
    :meadow(patch) => @meadow[patch] += 1
    :belly(fish) => @bellies[fish] += 1
    :coral(shelter) => @corals[shelter] += 1
    :water => @water += 1
  }

  true
}
