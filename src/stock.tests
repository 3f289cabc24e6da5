// 1,000 kL at 2,000 mg/L.
fn brackish() -> Stock {
  var stock = Stock()
  stock.receive(Parcel { water: 1_000, salt: 2_000 })
  stock
}

test "evaporation concentrates the salt, and then leaves it as a solid" {
  var stock = brackish()
  expect stock.evaporate(500) == 500 and stock.salinity() == 4_000
  expect stock.evaporate(499) == 499 and stock.dissolved() == 400
  expect stock.draw(1).salt == 400
  expect stock.evaporate(5) == 0 and stock.salinity() is none and stock.salt == 1_600

  stock.receive(Parcel { water: 100 })
  expect stock.salinity() == 16_000
}

test "a leak shows as water at the next level, and as salt at the next sample" {
  var stock = brackish()
  stock.correct_water(900)
  expect stock.unexplained == Load { water: 100 }
  stock.correct_salt(2_000)
  expect stock.unexplained == Load { water: 100, salt: 200 }
}

test "water that turns up doesn't dilute the pond" {
  var stock = brackish()
  stock.correct_water(2_000)
  expect stock.salinity() == 2_000 and stock.unexplained == Load { water: -1_000, salt: -2_000 }
}

test "a gauge's jitter doesn't pile up salt" {
  var stock = brackish()
  for _ in 0..100 {
    stock.correct_water(990)
    stock.correct_water(1_010)
  }

  expect stock.salinity() == 2_000
}

test "water that turns up in a dry pond needs a sample, wherever it goes" {
  var dry = Stock(), other = brackish()
  _ = dry.open(0, 100)
  dry.correct_water(10)
  other.receive(dry.draw(1))
  expect dry.needs_sample and other.needs_sample

  other.correct_salt(2_000)
  expect not other.needs_sample
}

test "each gain is judged alone, so several small ones call for no sample" {
  var stock = brackish()
  stock.correct_water(1_100)
  stock.correct_water(1_210)
  expect not stock.needs_sample
  stock.correct_water(1_331.001)
  expect stock.needs_sample
}

test "a sample doesn't write off the solid salt" {
  var stock = brackish()
  _ = stock.evaporate(999)
  stock.correct_salt(350_000)
  expect stock.salt == 2_000 and stock.unexplained.salt == 0
}

test "a sample of a crusted pond doesn't count as its last sample" {
  var stock = brackish()
  stock.receive(Parcel { water: 1, needs_sample: true })
  stock.correct_water(1)
  stock.correct_salt(350_000)
  expect stock.salt == 2_000 and not stock.needs_sample

  // So the 1,000 kL that went missing come back fresh, and only what's beyond them brings salt.
  stock.correct_water(2)
  expect stock.unexplained.salt == 0
  stock.correct_water(2_002)
  expect stock.unexplained.salt == -2_000
}

// 1 kL of water over 1,600 kg of solid salt, which 4 kL more would just dissolve.
fn sampled_crust() -> Stock {
  var stock = brackish()
  _ = stock.evaporate(999)
  stock.correct_salt(350_000)
  stock
}

test "a sample of a crusted pond lapses with the last of the crust, though a new one forms" {
  var stock = sampled_crust()
  stock.receive(Parcel { water: 3.999 })
  expect not stock.needs_sample
  stock.receive(Parcel { water: 0.001 })
  expect stock.needs_sample
  _ = stock.evaporate(4)
  expect stock.needs_sample

  stock.correct_salt(350_000)
  expect not stock.needs_sample
  stock.receive(Parcel { water: 4 })
  expect stock.needs_sample
}

test "a haul takes only solid salt, and the crust's sample lapses with the last of it" {
  (kg, left, gained, has_lapsed) = each(
    (0, 2_000, 0, false),
    (1_599, 401, 0, false),
    (1_600, 400, 0, true),
    (1_700, 400, 100, true),
  )
  var stock = sampled_crust()
  stock.haul(Kilograms(kg))
  expect stock.load() == Load { water: 1, salt: Kilograms(left) }
  expect stock.unexplained == Load { salt: Kilograms(-gained) } and stock.needs_sample == has_lapsed
}

test "a haul from a pond with no crust is all a gain, and calls for no sample" {
  var stock = brackish()
  stock.haul(500)
  expect stock.salinity() == 2_000 and stock.unexplained == Load { salt: -500 }
  expect not stock.needs_sample
}

test "water that went missing before a haul comes back fresh after it, but needs a sample" {
  var stock = sampled_crust()
  stock.correct_water(0.5)
  stock.haul(100)
  stock.correct_water(1)
  expect stock.salt == 1_900 and stock.unexplained == Load {} and stock.needs_sample
}

test "water that went missing after a haul still counts toward the tenth" {
  (measured, is_doubted) = each((550, false), (551, true))
  var stock = brackish()
  stock.correct_water(500)
  stock.haul(1)
  stock.correct_water(100)
  stock.correct_water(units.Kilolitres(measured))
  expect stock.salt == 2_000 and stock.needs_sample == is_doubted
}

test "an opening, or a sample with no crust, ends a crusted pond's sample" {
  var stock = sampled_crust()
  if each(false, true) {
    _ = stock.open(1, 400_000)
  } else {
    stock.receive(Parcel { water: 4 })
    stock.correct_salt(400_000)
  }

  _ = stock.evaporate(0.5)
  stock.receive(Parcel { water: 100 })
  expect not stock.needs_sample
}

test "missing water can't come back fresh once its salt has been pumped out" {
  var stock = brackish()
  stock.correct_water(500)
  _ = stock.draw(500)
  stock.correct_water(100)
  expect stock.needs_sample
}

test "an opening can find more water and less salt than the books" {
  var stock = brackish()
  expect stock.open(1_500, 1_000) == Load { water: 500 }
  expect stock.unexplained == Load { salt: 500 }
}

test "water that went missing before an opening can't come back fresh after it" {
  var stock = brackish()
  stock.correct_water(500)
  _ = stock.open(500, 2_000)
  stock.correct_water(1_000)
  expect stock.salinity() == 2_000
}
