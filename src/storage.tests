fn sloped() -> Storage {
  [Mark { level_m: 1, volume_kl: 600 }, Mark { level_m: 3, volume_kl: 2_600 }]
}

test "a level between two marks is interpolated" {
  expect volume_at(sloped(), 0) == 0
  expect volume_at(sloped(), 0.5) == 300
  expect volume_at(sloped(), 1) == 600
  expect volume_at(sloped(), 2.001) == 1_601
  expect volume_at(sloped(), 3) == capacity(sloped())
  expect volume_at(sloped(), 3.001) is none
}

test "the widest step may be anywhere, even at the floor, and needn't hold the most" {
  expect litres_at_widest(sloped(), 10) == 10_000 and litres_at_widest(sloped(), 0) == 0

  (low, high) = (Mark { level_m: 0.003, volume_kl: 10 }, Mark { level_m: 9, volume_kl: 900 })
  expect litres_at_widest([low, high], 10) == 33_334
  expect litres_at_widest([Mark { level_m: 0.002, volume_kl: 1 }, low, high], 10) == 90_000
}

test "a table has to rise" {
  expect not is_rising([])
  expect not is_rising([floor])
  expect not is_rising(sloped().reversed())
  expect not is_rising([Mark { level_m: 1, volume_kl: 5 }, Mark { level_m: 2, volume_kl: 5 }])
}
