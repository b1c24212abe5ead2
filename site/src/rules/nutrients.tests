test "a unit goes from the water to the meadow, a fish, a coral and back" {
  var ledger = Ledger()
  expect ledger.pass(:water, :meadow(7)) and ledger.meadow[7] == 1
  expect ledger.pass(:meadow(7), :belly(3)) and ledger.bellies[3] == 1
  expect ledger.pass(:belly(3), :coral(2)) and ledger.corals[2] == 1
  expect ledger.water == 34_999
  expect ledger.pass(:coral(2), :water)
  expect ledger == Ledger()
}

test "coral can't feed on the water, the meadow or an empty fish" {
  var ledger = Ledger()
  expect ledger.pass(:water, :meadow(0))
  expect not ledger.pass(:water, :coral(0))
  expect not ledger.pass(:meadow(0), :coral(0))
  expect not ledger.pass(:belly(0), :coral(0))
}

test "a fish is full after four bites" {
  var ledger = Ledger()
  for _ in 0..6 { expect ledger.pass(:water, :meadow(0)) }
  for bite in 1..=6 { expect ledger.pass(:meadow(0), :belly(0)) == (bite <= 4) }
  expect ledger.meadow[0] == 2
}
