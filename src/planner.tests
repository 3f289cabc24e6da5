import random { Rng }
import ./books { Inflow }
import ./fields { Field, Grade, Place, Tenths, Works, grades }
import ./forecast { Well }
import ./site { Recovery }
import ./tanks
import ./units { Rainfall, Salinity, Volume }

// 1,000 kL of rain falls in each pond, so one that holds over 9,000 kL would spill.
const storm = Forecast { rain_mm: 100, hours: 24 }

fn planned(field: Field, forecast: Forecast = storm) -> Schedule {
  plan(field.trial(forecast), pumps.of_site(field.site), forecast)
}

fn unplanned_spill(field: Field, forecast: Forecast) -> Kilolitres {
  start = field.trial(forecast)
  start.pond_ids().sum(id => max(-start.room(id), 0))
}

// Like `planned`, and fails unless the plan is safe on the model in tanks.tests.
fn safe_plan(field: Field, forecast: Forecast) -> ignorable Schedule {
  schedule = planned(field, forecast)
  tanks.expect_safe(field, forecast, schedule)
  expect schedule.spills.total() <= unplanned_spill(field, forecast)
  schedule
}

// The plants' volumes, then the pipes', then the farms', and last the spill.
fn outcome(field: Field, forecast: Forecast = storm) -> Text {
  schedule = planned(field, forecast)
  moved = List.filled_by(schedule.left.size, at => {
    schedule.runs.filter(run => run.pump == at).sum(run => run.volume())
  })

  (moved + [schedule.spills.total()]).map(kl => kl.text().without_trailing_zeros()).join(" ")
}

test "nothing is pumped if there's room already" {
  var field = Field {}
  expect outcome(field) == "0"
  pond = field.pond(9_000, 0)
  field.farm(pond, 1_000, 100)
  expect outcome(field) == "0 0"
}

test "a full pond passes water on to make room" {
  var field = Field {}
  (high, middle, low) = (field.pond(9_500, 0), field.pond(9_100, 0), field.pond(8_400, 0))
  field.pipe(high, middle, 100)
  field.pipe(middle, low, 100)
  field.pipe(low, high, 100)
  expect outcome(field) == "500 600 0 0"
}

test "a pond with a choice leaves the shared room to one without" {
  var field = Field {}
  (a, b) = (field.pond(9_500, 0), field.pond(9_500, 0))
  (common, other) = (field.pond(8_500, 0), field.pond(8_500, 0))
  field.pipe(a, common, 100)
  field.pipe(a, other, 100)
  field.pipe(b, common, 100)
  expect outcome(field) == "0 500 500 0"
}

test "where room is short, the saltier pond gets it" {
  var field = Field {}
  (fresh, brine, spare) = (field.pond(9_500, 100), field.pond(9_500, 90_000), field.pond(8_400, 0))
  field.pipe(fresh, spare, 100)
  field.pipe(brine, spare, 100)
  expect outcome(field) == "100 500 400"
}

test "salty water reaches a farm only by way of the plant" {
  var field = Field {}
  (feed, clean, brine) = (field.pond(10_000, 4_000), field.pond(9_000, 100), field.pond(0, 0))
  field.plant(feed, clean, brine, 100)
  field.pipe(feed, clean, 100)
  field.farm(feed, 1_000, 100)
  field.farm(clean, 1_000, 100)
  expect outcome(field) == "1000 0 0 800 0"
}

test "as a last resort, clean water is released and brine takes its place" {
  var field = Field {}
  (brine, clean) = (field.pond(9_500, 90_000), field.pond(9_000, 100))
  field.pipe(brine, clean, 100)
  field.farm(clean, 1_000, 100)
  expect outcome(field) == "500 500 0"
}

// The clean pond has no room until it has released for an hour.
test "slightly salty water is blended into a pond while that pond releases" {
  var field = Field {}
  (salty, clean) = (field.pond(9_400, 1_100), field.pond(7_000, 100))
  field.pipe(salty, clean, 100)
  field.farm(clean, 1_000, 100)
  expect planned(field, Forecast { rain_mm: 300, hours: 24 }).spills.total() == 100
}

test "brine and a release share the time, if there isn't enough for both" {
  var field = Field {}
  (brine, clean) = (field.pond(9_400, 90_000), field.pond(7_000, 100))
  field.pipe(brine, clean, 100)
  field.farm(clean, 1_000, 100)
  expect outcome(field, Forecast { rain_mm: 300, hours: 24 }) == "1200 1200 1200"
}

test "a clean pond isn't spoiled to save pumping, even if another pond has to spill" {
  var field = Field {}
  (brine, clean) = (field.pond(9_500, 90_000), field.pond(1_000, 100))
  (between, spare) = (field.pond(9_000, 90_000), field.pond(0, 0))
  _ = field.pond(9_100, 0)
  field.pipe(brine, clean, 100)
  field.pipe(brine, between, 100)
  field.pipe(between, spare, 100)
  field.farm(clean, 1_000, 100)
  expect outcome(field) == "0 500 500 0 100"
}

test "water takes the way that's open, past any number of dry ponds with sampled crusts" {
  var field = Field {}
  (full, empty) = (field.pond(5_000, 100), field.pond(0, 0))
  for _ in 0..8 {
    crusted = field.sampled_crust(0, 60)
    field.pipe(full, crusted, 100)
    field.farm(crusted, 1_000, 100)
  }

  field.pipe(full, empty, 100)
  other = field.pond(0, 0)
  field.pipe(empty, other, 100)
  field.farm(other, 1_000, 100)
  expect safe_plan(field, Forecast { rain_mm: 990, hours: 48 }).spills.total() == 0
}

test "water goes to a pond that has been gauged, past any number that haven't" {
  var field = Field {}
  full = field.pond(9_500, 4_000)
  for _ in 0..8 { field.pipe(full, field.ungauged_pond(0, 0), 100) }
  field.pipe(full, field.pond(0, 0), 100)
  expect outcome(field) == "0 0 0 0 0 0 0 0 500 0"
}

test "water goes to a sound pond, past any number that leak, and those are still pumped out" {
  var field = Field {}
  full = field.pond(9_500, 4_000)
  field.leaking.add(full)
  for _ in 0..8 {
    leaky = field.pond(0, 0)
    field.leaking.add(leaky)
    field.pipe(full, leaky, 100)
  }

  field.pipe(full, field.pond(0, 0), 100)
  expect outcome(field) == "0 0 0 0 0 0 0 0 500 0"
}

test "a plant doesn't run if its clean pond or its brine pond is leaking" {
  (leaky, moved) = each((0, "500 0"), (1, "0 500"), (2, "0 500"))
  var field = Field {}
  (feed, clean, brine) = (field.pond(9_500, 4_000), field.pond(0, 0), field.pond(0, 0))
  field.plant(feed, clean, brine, 100)
  field.leaking.add(PondId(leaky))
  expect outcome(field) == moved
}

test "the wells' water leaves an ungauged pond by the way that's open, past any number of farms" {
  var field = Field {}
  (pond_id, spare) = (field.ungauged_pond(0, 0), field.pond(0, 0))
  (between, other) = (field.pond(9_000, 0), field.pond(9_000, 0))
  field.pipe(pond_id, between, 1_000)
  field.pipe(between, other, 1_000)
  field.pipe(other, spare, 1_000)
  for _ in 0..30 { field.farm(pond_id, 1_000, 1_000) }
  wells = [Well { pond_id, kl_per_hour: 500, salinity_mg_l: 100 }]
  expect safe_plan(field, Forecast { ..storm, wells }).spills.total() == 0
}

test "an ungauged pond's water reaches no farm by way of another pond" {
  var field = Field {}
  (unknown, clean) = (field.ungauged_pond(9_500, 0), field.pond(9_000, 0))
  field.pipe(unknown, clean, 1)
  field.farm(clean, 1_000, 1)

  // They have to take turns, for twelve hours each.
  expect safe_plan(field, storm).spills.total() == 488
}

test "brine is shown as spilling, and isn't sent to the farm" {
  var field = Field {}
  brine = field.pond(9_500, 1_001)
  field.farm(brine, 1_000, 100)
  expect outcome(field) == "0 500"
}

test "a slow pump, and a storm that's larger than the pond, each leave a spill" {
  var field = Field {}
  pond = field.pond(500, 0)
  field.farm(pond, 1_000, 100)
  expect outcome(field, Forecast { rain_mm: 1_000, hours: 2 }) == "200 300"
  expect outcome(field, Forecast { rain_mm: 1_100, hours: 24 }) == "500 1000"
}

test "the wells' water is pumped on as it arrives" {
  var field = Field {}
  (pond_id, spare) = (field.pond(0, 0), field.pond(0, 0))
  field.pipe(pond_id, spare, 1_000)
  wells = [Well { pond_id, kl_per_hour: 500, salinity_mg_l: 4_000 }]
  expect outcome(field, Forecast { ..storm, wells }) == "3000 0"
}

test "rounding at the plant leaves no spill" (recovery: Recovery) {
  var field = Field {}
  (feed, clean) = (field.pond(9_777.777, 4_000), field.pond(9_000, 100))
  (brine, spare) = (field.pond(9_000, 30_000), field.pond(0, 0))
  field.plant(feed, clean, brine, 77.777, recovery)
  field.pipe(brine, spare, 100)
  field.farm(clean, 1_000, 100)
  expect planned(field).spills.total() == 0
}

test "a field of any proportions gets a plan" (
  ponds: [(Volume, Salinity, Volume); 5],
  works: List<(Place, Volume, Volume, Recovery, Salinity)>,
  rain_mm: Rainfall,
) {
  var field = Field {}
  for (volume, salinity, daily_kl) in ponds {
    field.evaporate(field.pond(volume, salinity), daily_kl)
  }

  for (at, plant_rate, pipe_rate, recovery, limit) in works {
    field.plant(PondId(at), PondId((at + 1) % 5), PondId((at + 2) % 5), plant_rate, recovery)
    field.pipe(PondId(at), PondId((at + 3) % 5), pipe_rate)
    field.farm(PondId(at), limit, pipe_rate)
  }

  forecast = Forecast { rain_mm, hours: 4 }
  expect planned(field, forecast).spills.total() <= unplanned_spill(field, forecast)
}

// ## Fields with a known plan
// A pond's only way out is by a pipe or a plant to a clean pond, which releases to a farm. The rain
// brings each 3,000 kL.

// These are in kL, and kL an hour. `share` is how much of what's pumped reaches the clean pond.
data Chain { excess: F64, room: F64, pump_rate: F64, share: F64, release_rate: F64 }

// The clean pond releases for a while, and then the other is pumped into it.
fn Chain.spill_in_turns(self, releasing_hours: Int, pumping_hours: Int) -> F64 {
  room = @room + @release_rate * F64(releasing_hours)
  moved = min(max(room, 0.0) / @share, @pump_rate * F64(pumping_hours))
  max(@excess - moved, 0.0) + max(-room, 0.0)
}

// The pump starts an hour after the release, and they run together.
fn Chain.spill_side_by_side(self, hours: Int) -> F64 {
  max(@excess - min(@pump_rate, @release_rate / @share) * F64(hours - 1), 0.0)
}

test "a plan saves as much as taking turns does, or as blending does where that's safe" {
  (mg_l, has_plant) =
    each((500, false), (1_100, false), (90_000, false), (4_000, true), (60_000, true))
  for seed in 0..200 {
    var rng = random.new(u64(seed)), field = Field {}
    (excess, room) = (rng.below(3_001), (rng.below(3) - 1) * rng.below(1_000))
    (pump_rate, release_rate) = (1 + rng.below(200), 1 + rng.below(100))
    hours = 1 + rng.below(30)
    salty = field.pond(Kilolitres(7_000 + excess), mg_l)
    clean = field.pond(Kilolitres(7_000 - room), 100)
    field.farm(clean, 1_000, Kilolitres(release_rate))
    if has_plant {
      field.plant(salty, clean, field.pond(0, 0), Kilolitres(pump_rate))
    } else {
      field.pipe(salty, clean, Kilolitres(pump_rate))
    }

    chain = Chain {
      excess: F64(excess),
      room: F64(room),
      pump_rate: F64(pump_rate),
      share: if has_plant { 0.8 } else { 1.0 },
      release_rate: F64(release_rate),
    }

    // A plan may keep a kilolitre spare in each of the two ponds.
    spill = F64(planned(field, Forecast { rain_mm: 300, hours }).spills.total()) - 2.0
    for turn in 0..=hours { expect spill <= chain.spill_in_turns(turn, hours - turn) }

    // Short of brine, 3,000 kL can't take the clean pond anywhere near the limit.
    if mg_l != 90_000 and room >= 0 { expect spill <= chain.spill_side_by_side(hours) }
  }
}

// ## Any field

test "no plan overfills a pond or sends salty water to a farm" (
  ponds: [(Tenths, Grade); 5],
  works: [Works; 7],
  flows: [(Place, u8, Grade); 2],
) {
  (field, forecast) = fields.from_parts(ponds, works, flows)
  safe_plan(field, forecast)
}

test "salt that crosses two ponds in an hour is still counted in later hours" {
  (field, forecast) = fields.from_parts(
    [(0, 2), (0, 0), (2, 2), (0, 0), (0, 0)],
    [:farm(0, 2, 178), :pipe(2, 0, 90), :pipe(1, 2, 89)],
    [(1, 43, 4), (0, 13, 2)],
  )
  safe_plan(field, forecast)
}

test "a pond may be emptied while it's being filled" {
  (field, forecast) = fields.from_parts(
    [(0, 0), (0, 0), (0, 0), (0, 1), (0, 0)],
    [
      :farm(1, 1, 172),
      :pipe(3, 1, 62),
      :plant(4, 0.01, 120),
      :plant(2, 0.01, 66),
      :farm(1, 1, 79),
      :pipe(0, 2, 13),
    ],
    [(1, 65, 0), (3, 59, 0)],
  )
  safe_plan(field, forecast)
}

// 60 kL a day is 6 mm, and 2.5 kL an hour. It makes the well's 990 mg/L into 1,015.
test "a well's water isn't released through a dry pond in which it evaporates past the limit" {
  var field = Field {}
  pond_id = field.pond(0, 0)
  field.evaporate(pond_id, 60)
  field.farm(pond_id, 1_000, 200)
  wells = [Well { pond_id, kl_per_hour: 100, salinity_mg_l: 990 }]
  expect safe_plan(field, Forecast { rain_mm: 1_000, hours: 24, wells }).runs.is_empty()
}

test "a pond that's evaporating is drawn down, but not to its last salty drops" {
  var field = Field {}
  pond_id = field.pond(500, 900)
  field.evaporate(pond_id, 60)
  field.farm(pond_id, 1_000, 1_000)
  schedule = safe_plan(field, Forecast { rain_mm: 1_000, hours: 24 })
  expect schedule.runs.map(run => run.volume()) == [492.5]
}

// The seeds are fixed, so that a quick run of the tests tries as many as a thorough one.
test "plans are safe on thousands of awkward fields, and most of them pump" {
  var pumping = 0
  for seed in 0..2_000 {
    (field, forecast) = fields.awkward(u64(seed))
    if not safe_plan(field, forecast).runs.is_empty() { pumping += 1 }
  }

  expect pumping > 1_000
}

test "a plan is safe on any awkward field" (seed: u64) {
  (field, forecast) = fields.awkward(seed)
  safe_plan(field, forecast)
}

// ## What should make no difference

fn spill_by_pond(schedule: Schedule) -> List<Kilolitres> {
  schedule.trial.pond_ids().map(id => max(-schedule.spills.outlook(id), 0))
}

test "groups of ponds that nothing joins spill the same, together or apart" {
  for seed in 0..1_000 {
    var together = Field {}, wells = List<Well>(), spills = List<Kilolitres>()
    weather = fields.awkward(u64(seed)).1
    for group in seed..seed + 3 {
      wells.append(together.add_awkward(u64(group)).wells)
      (alone, own) = fields.awkward(u64(group))
      schedule = planned(alone, Forecast { ..weather, wells: own.wells })
      spills.append(spill_by_pond(schedule))
    }

    expect spill_by_pond(planned(together, Forecast { ..weather, wells })) == spills
  }
}

// The well's water can only be saved by the long way, past two full ponds.
test "water takes the long way, past any number of farms that turn out not to take it" {
  (count, reason) = (each(0, 1, 4, 30), each("salty well", "needs a sample", "crust", "goes salty"))
  var field = Field {}
  pond_id = match reason {
    "crust" => field.sampled_crust(0, 60)
    "goes salty" => field.pond(10, 100)
    else => field.pond(0, 0)
  }

  if reason == "needs a sample" { field.sample(pond_id, 100) }

  (between, other, spare) = (field.pond(9_000, 0), field.pond(9_000, 0), field.pond(0, 0))
  for (from, to) in [(pond_id, between), (between, other), (other, spare)] {
    field.pipe(from, to, 1_000)
  }

  for n in 0..count { field.farm(pond_id, 1_000 + n, 1_000) }
  salinity_mg_l = if reason is "salty well" | "goes salty" { 5_000 } else { 100 }
  wells = [Well { pond_id, kl_per_hour: 500, salinity_mg_l }]
  expect safe_plan(field, Forecast { ..storm, wells }).spills.total() == 0
}

test "pipes to farms from ponds that need a sample change no awkward field's spill" {
  for seed in 0..1_000 {
    (field, forecast) = fields.awkward(u64(seed))
    var piped = copy field
    for id, _ in field.site.ponds {
      if field.trial(forecast).books.stock(id).needs_sample {
        for _ in 0..4 { piped.farm(id, 1_000, 3_000) }
      }
    }

    expect planned(piped, forecast).spills.total() == planned(field, forecast).spills.total()
  }
}

test "a pond that the wells or a pump can bring under the limit in time is released" {
  var field = Field {}
  (pond_id, fresh) = (field.pond(7_000, 1_100), field.pond(10_000, 0))
  field.farm(pond_id, 1_000, 200)
  var wells = [Well { pond_id, kl_per_hour: 100, salinity_mg_l: 0 }]
  has_pipe = each(false, true)
  if has_pipe {
    field.pipe(fresh, pond_id, 100)
    wells[0].pond_id = fresh
  }

  expect safe_plan(field, Forecast { ..storm, wells }).trial.books.sent_to(site.OutletId(0)).water
    > 0
}

// ## Irrigation ponds
// One pond has 3,000 kL too much, and a pipe to each of some irrigation ponds and to a brine pond.
// Those all have room for whatever their pipes can bring in the 20 hours.

// In kL. `fit` is the most that it can take and stay within its limit.
data Taker { id: PondId, water: Int, most: Int, fit: F64 }

fn Field.add_taker(edit self, edit rng: Rng, from: PondId, from_mg_l: Int) -> Taker {
  (water, rate) = (1_000 * rng.below(5), 10 * (1 + rng.below(15)))
  mg_l = [100, 500, 1_001, 2_000][rng.below(4)]
  id = @pond(Kilolitres(water / 2), mg_l)
  if rng.below(4) == 0 {
    // That's over a tenth more, so it needs a sample.
    @gauge(id, Kilolitres(water))
  } else {
    more = Inflow { pond_id: id, volume_kl: Kilolitres(water / 2), salinity_mg_l: mg_l }
    @books.apply(:inflow(more))
  }

  var last = id
  for _ in 0..rng.below(3) {
    header = @pond(1_000, 100)
    @pipe(last, header, Kilolitres(100 * rng.below(2)))
    last = header
  }

  @farm(last, 1_000, Kilolitres(100 * rng.below(2)))
  @pipe(from, id, Kilolitres(rate))
  fit = F64(water * max(1_000 - mg_l, 0)) / F64(from_mg_l - 1_000)
  Taker { id, water, most: 20 * rate, fit: min(fit, F64(20 * rate)) }
}

fn spoilage(takers: [Taker]) -> (Int, Int) { (takers.sum(taker => taker.water), takers.size) }

// Tries every choice of ponds to spoil, until they can take this much between them.
fn least_spoilage(takers: [Taker], kl: Int) -> (Int, Int) {
  var least = spoilage(takers)
  for choice in 0..1 << takers.size {
    var spoiled = List<Taker>(), taken = 0.0
    for at, taker in takers {
      is_spoiled = ((choice >> at) & 1) == 1
      if is_spoiled { spoiled.push(taker) }
      taken += if is_spoiled { F64(taker.most) } else { taker.fit }
    }

    if taken >= F64(kl) { least = min(least, spoilage(spoiled)) }
  }

  least
}

test "a plan spoils the least water that it can, in the fewest ponds, with the least salty water" {
  for seed in 0..1_000 {
    var rng = random.new(u64(seed)), field = Field {}, wells = List<Well>()
    (salinity_mg_l, has_well) = ([4_007, 60_007][rng.below(2)], rng.below(3) == 0)
    pond_id = if has_well { field.pond(0, 0) } else { field.pond(10_000, salinity_mg_l) }
    if has_well {
      wells.push(Well { pond_id, kl_per_hour: 500, salinity_mg_l })
    }

    takers =
      List.filled_by(1 + rng.below(5), _ => field.add_taker(edit rng, pond_id, salinity_mg_l))
    brine_rate = 10 * rng.below(17)
    field.pipe(pond_id, field.pond(0, 0), Kilolitres(brine_rate))

    left_over = max(3_000 - 20 * brine_rate, 0)
    needed = min(left_over, takers.sum(taker => taker.most))
    schedule = planned(field, Forecast { rain_mm: 300, hours: 20, wells })
    expect schedule.spills.total() == Kilolitres(left_over - needed)

    after = schedule.trial.books
    spoiled = takers.filter(taker => {
      stock = after.stock(taker.id)
      stock.water > Kilolitres(taker.water) and (stock.salinity() else 0) > 1_000
    })

    expect spoilage(spoiled) == least_spoilage(takers, needed)
    gained = takers.sum(taker => after.stock(taker.id).water - Kilolitres(taker.water))
    expect gained <= Kilolitres(needed + 2)
  }
}

test "an irrigation pond is at most twice the limit of an outlet that pipes lead to" {
  var field = Field {}
  ids = [2_001, 2_000, 1_301, 1_300, 100].map(mg_l => field.pond(1_000, mg_l))
  dry = field.sampled_crust(0, 60)
  header = field.pond(1_000, 60_000)
  for id in ids[..4] + [dry] { field.pipe(id, header, 0) }
  for limit in [1_000, 650] { field.farm(header, limit, 0) }
  field.plant(ids[4], header, dry, 100)
  expect irrigation.limits(field.trial(storm), pumps.of_site(field.site))
    == Map.of_pairs([(ids[1], 1_000), (ids[2], 1_000), (ids[3], 650), (dry, 650)])
}

test "water that needs a sample spoils an irrigation pond, however fresh the books have it" {
  var field = Field {}
  (unknown, clean) = (field.ungauged_pond(9_001, 0), field.pond(8_000, 0))
  (between, spare) = (field.pond(9_000, 90_000), field.pond(0, 0))
  for (from, to) in [(unknown, clean), (unknown, between), (between, spare)] {
    field.pipe(from, to, 100)
  }

  field.farm(clean, 1_000, 0)
  expect outcome(field) == "0 1 1 0 0"
}

test "where neither way spoils a pond, blending wins only if it takes less pumping" {
  (spare_kl, moved) = each((0, "0 500 0 0 0"), (9_000, "500 0 0 0 0"))
  var field = Field {}
  (feed, clean) = (field.pond(9_500, 4_000), field.pond(8_000, 100))
  (spare, last) = (field.pond(Kilolitres(spare_kl), 4_000), field.pond(0, 0))
  for (from, to) in [(feed, clean), (feed, spare), (spare, last)] { field.pipe(from, to, 100) }
  field.farm(clean, 1_000, 100)
  expect outcome(field) == moved
}

test "where room is short, the pond that the wells make saltier gets it" {
  var field = Field {}
  (pond_id, fresh) = (field.pond(7_100, 100), field.pond(9_500, 500))
  spare = field.pond(8_500, 90_000)
  field.pipe(pond_id, spare, 100)
  field.pipe(fresh, spare, 100)
  wells = [Well { pond_id, kl_per_hour: 100, salinity_mg_l: 10_000 }]
  expect outcome(field, Forecast { ..storm, wells }) == "500 0 500"
}

test "the pond that ends up saltier gets the room, wherever its salt comes from" (
  ponds: [(Grade, Grade, Tenths); 2],
) {
  var field = Field {}, wells = List<Well>(), strengths = List<Int>()
  spare = field.pond(8_500, 0)
  for (held, flowing, tenths) in ponds {
    (well_kl, salinity_mg_l) = (240 * tenths, grades[held] + grades[flowing])
    pond_id = field.pond(Kilolitres(9_500 - well_kl), grades[held])
    field.pipe(pond_id, spare, 100)
    wells.push(Well { pond_id, kl_per_hour: Kilolitres(10 * tenths), salinity_mg_l })
    strengths.push(grades[held] + grades[flowing] * well_kl / 9_500)
  }

  if (strengths[0] - strengths[1]).abs() > 1 {
    expected = if strengths[0] > strengths[1] { "500 0 500" } else { "0 500 500" }
    expect outcome(field, Forecast { ..storm, wells }) == expected
  }
}
