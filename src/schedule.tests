import ./fields { Field }
import ./tanks

fn scheduled(
  field: Field,
  take quotas: List<Water>,
  forecast: Forecast,
  wait: Wait = :until_released,
) -> Schedule {
  waits = List.filled(quotas.size, wait)
  Schedule(field.trial(forecast), pumps.of_site(field.site), quotas, waits, forecast)
}

// Each run, over a dry day, as "pump: hours at rate".
fn runs(field: Field, take quotas: List<Water>, wells: [Well] = []) -> List<Text> {
  forecast = Forecast { rain_mm: 0, hours: 24, wells }
  scheduled(field, quotas, forecast).runs.map(run => {
    "{run.pump}: {run.start_hour}-{run.end_hour} at {run.kl_per_hour.text().without_trailing_zeros()}"
  })
}

test "a pump runs flat out, and then finishes its quota" {
  var field = Field {}
  (from, to) = (field.pond(5_000, 0), field.pond(0, 0))
  field.pipe(from, to, 100)
  expect runs(field, [350]) == ["0: 0-3 at 100", "0: 3-4 at 50"]
}

test "a release stops before evaporation takes the pond over the limit" {
  var field = Field {}
  pond_id = field.pond(1_000, 975)
  field.evaporate(pond_id, 240)
  field.farm(pond_id, 1_000, 1)
  expect runs(field, [24]) == ["0: 0-2 at 1"]
}

test "brine waits until a pond has finished its release" {
  var field = Field {}
  (brine, clean) = (field.pond(5_000, 50_000), field.pond(5_000, 100))
  field.pipe(brine, clean, 1)
  field.farm(clean, 1_000, 100)
  expect runs(field, [2, 300]) == ["1: 0-3 at 100", "0: 3-5 at 1"]
}

test "a pond doesn't release once brine may have reached it through another" {
  var field = Field {}
  (brine, between, clean) = (field.pond(10, 50_000), field.pond(10, 0), field.pond(10, 0))
  field.pipe(between, clean, 10)
  field.pipe(brine, between, 10)
  field.farm(clean, 1_000, 10)
  expect runs(field, [10, 10, 10]) == ["0: 0-1 at 10", "1: 0-1 at 10"]
}

test "fresh water that crosses a salt crust is no longer fresh" {
  var field = Field {}
  (fresh, crusted, clean) = (field.pond(10, 0), field.pond(10, 50_000), field.pond(5_000, 0))
  field.gauge(crusted, 0)
  field.pipe(fresh, crusted, 10)
  field.pipe(crusted, clean, 10)
  field.farm(clean, 1_000, 10)
  expect runs(field, [10, 10, 10]) == ["0: 0-1 at 10", "2: 0-1 at 10", "1: 1-2 at 10"]
}

test "a pond doesn't release once water that needs a sample may have reached it through another" {
  var field = Field {}
  (unknown, between, clean) = (field.pond(0, 0), field.pond(5_000, 0), field.pond(5_000, 0))
  field.gauge(unknown, 10)
  field.pipe(between, clean, 10)
  field.pipe(unknown, between, 10)
  field.farm(clean, 1_000, 10)
  expect runs(field, [10, 10, 10]) == ["0: 0-1 at 10", "1: 0-1 at 10"]
}

// Each hour, the well dissolves 400 kg of the crust.
test "a sampled crust's water is treated and released until the hour in which the crust goes" {
  var field = Field {}
  (feed, clean, brine) = (field.sampled_crust(1_000, 1_000), field.pond(5_000, 0), field.pond(0, 0))
  field.plant(feed, clean, brine, 10, rejection_percent: 100)
  field.farm(clean, 1_000, 10)
  well = Well { pond_id: feed, kl_per_hour: 1, salinity_mg_l: 0 }
  expect runs(field, [50, 50], [well]) == ["0: 0-5 at 10", "1: 0-2 at 10"]
}

// Its salinity is 2,000 * (1 - exp(-hours / 10)), which is 1,000 after 6.93 hours.
test "a release stops before a salty well takes the pond over the limit" {
  var field = Field {}
  pond_id = field.pond(1_000, 0)
  field.farm(pond_id, 1_000, 100)
  well = Well { pond_id, kl_per_hour: 100, salinity_mg_l: 2_000 }
  expect runs(field, [2_400], [well]) == ["0: 0-6 at 100"]
  expect runs(field, [2_400], [Well { ..well, salinity_mg_l: 1_000 }]) == ["0: 0-24 at 100"]
}

test "part of a litre that a plant rounds away doesn't dilute its clean pond" {
  var field = Field {}
  (feed, clean, brine) = (field.pond(100, 0), field.pond(0, 0), field.pond(0, 0))
  field.plant(feed, clean, brine, 9.999, recovery_percent: 0.01)
  field.pipe(clean, brine, 1)
  wells = [Well { pond_id: clean, kl_per_hour: 0.001, salinity_mg_l: 1_100 }]
  forecast = Forecast { rain_mm: 0, hours: 1, wells }
  schedule = scheduled(field, [9.999, 1], forecast)
  expect schedule.runs.map(run => run.peak_salinity) == [0, 1_100]
}

// Each round of the search for peaks gets one pond further, and it gives up after fifty.
test "brine that crosses sixty dry ponds in an hour is still brine" {
  var field = Field {}
  for _ in 0..60 { _ = field.pond(0, 0) }
  _ = field.pond(10, 60_000)
  for to in reverse 0..60 { field.pipe(PondId(to + 1), PondId(to), 10) }
  forecast = Forecast { rain_mm: 0, hours: 1 }
  schedule = scheduled(field, List.filled(60, Water(10)), forecast)
  expect schedule.runs.size == 60 and schedule.runs.all(run => run.peak_salinity >= 60_000)
}

// The planner's quotas leave most pumps idle, but a schedule has to be safe whatever they are.
fn flat_out(seed: u64, wait: Wait) -> Schedule {
  (field, forecast) = fields.awkward(seed)
  quotas = pumps.of_site(field.site).map(pump => Water(pump.kl_per_hour * forecast.hours))
  schedule = scheduled(field, quotas, forecast, wait)
  tanks.expect_safe(field, forecast, schedule)
  schedule
}

test "thousands of awkward fields are safe with every pump asked to run flat out" {
  wait = each(Wait.all)
  var releasing = 0
  for seed in 0..2_000 {
    if flat_out(u64(seed), wait).trial.books.released.any((id, _) => id != trial.spillway) {
      releasing += 1
    }
  }

  expect releasing > 1_000
}

test "any awkward field is safe with every pump asked to run flat out" (seed: u64, wait: Wait) {
  _ = flat_out(seed, wait)
}
