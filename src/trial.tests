import ./fields { Field }

// What the field's one pump may move, ahead of 1,000 kL of rain in each pond.
fn most_pumped(field: Field, wells: [Well] = []) -> Volume {
  var trial = field.trial(Forecast { rain_mm: 100, hours: 10, wells })
  trial.pump(pumps.of_site(field.site)[0], 1_000_000)
}

test "a transfer leaves room for the rain and the wells" {
  var field = Field {}
  (from, to) = (field.pond(10_000, 0), field.pond(8_500, 0))
  field.pipe(from, to, 9_999)
  expect most_pumped(field) == 500
  expect most_pumped(field, [Well { pond_id: to, kl_per_hour: 20, salinity_mg_l: 0 }]) == 300
  expect most_pumped(field, [Well { pond_id: to, kl_per_hour: 60, salinity_mg_l: 0 }]) == 0
}

test "a plant stops when either of its ponds has no room" {
  (clean_kl, brine_kl, feed_kl) = each((8_600, 0, 500), (0, 8_600, 2_000), (0, 9_001, 0))
  var field = Field {}
  feed = field.pond(10_000, 4_000)
  (clean, brine) = (field.pond(Kilolitres(clean_kl), 0), field.pond(Kilolitres(brine_kl), 0))
  field.plant(feed, clean, brine, 9_999)
  expect most_pumped(field) == Kilolitres(feed_kl)
}

test "water at the limit may be released, but not once a litre has evaporated" {
  var field = Field {}
  pond_id = field.pond(5_000, 1_000)
  field.farm(pond_id, 1_000, 100)
  expect most_pumped(field) == 100

  field.evaporate(pond_id, 0.001)
  field.books.advance(field.books.at + 24h)
  expect most_pumped(field) == 0
}

test "water that needs a sample isn't released" {
  var field = Field {}
  pond_id = field.pond(0, 0)
  field.farm(pond_id, 1_000, 100)
  field.gauge(pond_id, 9_900)
  expect most_pumped(field) == 0
}
