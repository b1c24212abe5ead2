// A Ledger has no `==`, so tests compare all that it holds.
pub fn contents(ledger: Ledger) -> List<Size> {
  ledger.meadow + ledger.bellies + ledger.corals + [ledger.water]
}

test "a unit goes from the water to the meadow, a fish, a coral and back" {
  var ledger = Ledger()
  expect ledger.pass(:water, :meadow(7)) and ledger.meadow[7] == 1
  expect ledger.pass(:meadow(7), :belly(3)) and ledger.bellies[3] == 1
  expect ledger.pass(:belly(3), :coral(2)) and ledger.corals[2] == 1
  expect ledger.water == 34_999
  expect ledger.pass(:coral(2), :water)
  expect contents(ledger) == contents(Ledger())
}

test "coral can't feed on the water, the meadow or an empty fish" {
  var ledger = Ledger()
  expect ledger.pass(:water, :meadow(0))
  expect not ledger.pass(:water, :coral(0))
  expect not ledger.pass(:meadow(0), :coral(0))
  expect not ledger.pass(:belly(0), :coral(0))
}

test "a fish is full after four bites" {
  var ledger = Ledger()
  for _ in 0..6 { expect ledger.pass(:water, :meadow(0)) }
  for bite in 1..=6 { expect ledger.pass(:meadow(0), :belly(0)) == (bite <= 4) }
  expect ledger.meadow[0] == 2
}

// Each of these stores has a unit to give, and room to take one.
const stores: List<Store> = [
  :water, :meadow(0), :meadow(1), :belly(0), :belly(1), :coral(0), :coral(1),
]

fn stocked() -> Ledger {
  var ledger = Ledger()
  for id in 0..2 {
    for _ in 0..3 { expect ledger.pass(:water, :meadow(id)) }
    for _ in 0..2 { expect ledger.pass(:meadow(id), :belly(id)) }
    expect ledger.pass(:belly(id), :coral(id))
  }

  ledger
}

// Returns each store that would take a unit from this one.
fn takers_from(from: Store) -> List<Store> {
  stores.filter(to => {
    var ledger = stocked()
    ledger.pass(from, to)
  })
}

test "a unit only goes on to the next stop of its round, or back to the water" {
  expect takers_from(:water) == [:meadow(0), :meadow(1)]
  expect takers_from(:meadow(0)) == [:water, :belly(0), :belly(1)]
  expect takers_from(:belly(0)) == [:water, :coral(0), :coral(1)]
  expect takers_from(:coral(0)) == [:water]
}

test "a patch holds 30 units and a coral 10,500, and a unit that's refused stays where it was" {
  var ledger = Ledger()
  for unit in 1..=10_501 {
    expect ledger.pass(:water, :meadow(0)) and ledger.pass(:meadow(0), :belly(0))
    expect ledger.pass(:belly(0), :coral(0)) == (unit <= 10_500)
  }

  for unit in 1..=31 { expect ledger.pass(:water, :meadow(0)) == (unit <= 30) }
  expect (ledger.corals[0], ledger.bellies[0], ledger.meadow[0]) == (10_500, 1, 30)
  expect ledger.water == 35_000 - 10_531
}
