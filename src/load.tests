import ./glass { batch, hour, piece }

test "a load runs the cycle of its thickest piece, wherever that's listed" {
  pieces = [piece("a", 4, 99), piece("b", 16, 99), piece("c", 8, 99)]
  expect Load(batch(10, pieces), hour(0)).ends == hour(26)
}

test "a long cycle gets its hours and no more" {
  hours = each(100, 101, 10_000)
  thick = Piece { ..piece("a", 4, 99), hours }
  expect Load(batch(10, [thick]), hour(0)).ends == hour(10 + hours)
}

test "a load waits for the annealer, and an empty one takes no time" {
  load = Load(batch(10, []), hour(12))
  expect load.starts == hour(12) and load.ends == hour(12)
}

test "a load may end at the very moment of a promise, and no later" {
  full = batch(10, [piece("a", 4, 30), piece("b", 8, 20)])
  expect Load(full, hour(12)).ends == hour(20)
  Load(full, hour(12)).check_promises(hour(18))
  expect Load(full, hour(12) + 1us).check_promises(hour(18)) fails Late { .. }
  expect Load(full, hour(25)).check_promises(hour(18)) fails late
    and late.promised == hour(20)
    and late.ready == hour(33)
}

test "a load that's late may stay as late, and get no later" {
  delayed = Load(batch(10, [piece("a", 4, 20)]), hour(30))
  delayed.check_promises(each(hour(34), hour(35)))
  expect delayed.check_promises(hour(34) - 1us) fails Late { .. }
}

test "the last square centimeter can be booked" {
  nearly_full = batch(10, [piece("a", 4, 99, area_cm2: 999)])
  expect nearly_full.with_piece(piece("b", 4, 99, area_cm2: 1))?.free_cm2() == 0
  expect nearly_full.with_piece(piece("b", 4, 99, area_cm2: 2)) is none
}

test "a load stops waiting at the moment that it starts" {
  load = Load(batch(10, [piece("a", 4, 99)]), hour(0))
  expect load.status(hour(10) - 1us) == :waiting
  expect load.status(each(hour(10), hour(14) - 1us)) == :cooling
  expect load.status(hour(14)) == :done
}
