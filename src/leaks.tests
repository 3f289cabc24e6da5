import random { Rng }
import ./books { Event, Haul, Inflow, PondVolume, Release, Sample, Transfer, Treatment }
import ./hindsight { Judged }
import ./logbook { stretch_of }
import ./site { Accuracy, OutletId }
import ./storage { Mark, Storage }
import ./units { Metres }

fn rate(loss: Kilolitres, surface: Area, time: Duration) -> Text {
  mm_per_day(loss, surface, time).map(number => number.json()) else "none"
}

test "a rate is cut toward zero, however large it is" {
  expect rate(500, 10_000, 168h) == "7.14" and rate(-2, 1_000, 72h) == "-0.66"
  expect rate(-0.001, 10_000, 24h) == "0.00" and rate(1, 0, 24h) == "none"
  expect rate(100_000_000, 1, 1us) == "8640000000000000000000.00"
}

// ## Any history
// Each report is compared with that of the model in hindsight.tests.

fn any_volume(edit rng: Rng) -> Kilolitres {
  Kilolitres.units(if rng.below(6) == 0 { 0 } else { rng.below(20_000) })
}

// The volumes are small, so that ponds often crust over, dry out and need a sample.
fn any_event(edit rng: Rng, edit opened: Set<PondId>) -> Event {
  var ids = [PondId(0), PondId(1), PondId(2)]
  rng.shuffle(edit ids)
  (pond_id, volume_kl) = (ids[0], any_volume(edit rng))
  salinity_mg_l = [0, 777, 30_001, 400_000][rng.below(4)]
  match rng.below(13) {
    0 if not opened.has(pond_id) => {
      opened.add(pond_id)
      :opening(Inflow { pond_id, volume_kl, salinity_mg_l })
    }
    1 => :inflow(Inflow { pond_id, volume_kl, salinity_mg_l })
    2 => :rain(PondVolume { pond_id, volume_kl })
    3 => :daily_evaporation(PondVolume { pond_id, volume_kl })
    4 => :transfer(Transfer { pond_id, to_pond_id: ids[1], volume_kl })
    5 => :treatment(Treatment {
      feed_pond_id: pond_id,
      clean_pond_id: ids[1],
      brine_pond_id: ids[2],
      feed_kl: volume_kl,
      clean_kl: min(any_volume(edit rng), volume_kl),
      rejection_percent: 90,
    })
    6 => :release(Release { pond_id, outlet_id: OutletId(1), volume_kl })
    7 | 8 | 9 => :sample(Sample { pond_id, salinity_mg_l })
    10 => :haul(Haul { pond_id, outlet_id: OutletId(1), salt_kg: rng.below(2_000) })
    else => :level(PondVolume { pond_id, volume_kl })
  }
}

// It's about as likely as not to be wider than the pond's surface.
fn any_table(edit rng: Rng) -> Storage {
  var marks = List<Mark>(), mm = 0, litres = 0
  for _ in 0..=rng.below(4) {
    mm += 1 + rng.below(1_000)
    litres += 1 + rng.below(5_000)
    marks.push(Mark { level_m: Metres.units(mm), volume_kl: Kilolitres.units(litres) })
  }

  marks
}

fn any_pond(edit rng: Rng) -> Pond {
  marks = any_table(edit rng)
  accuracy = Accuracy {
    level_mm: rng.below(101),
    meter_percent: rng.below(101),
    rain_percent: rng.below(101),
    evaporation_percent: rng.below(101),
    sample_percent: rng.below(101),
  }

  surface_m2 = rng.below(20)
  Pond { name: "pond", surface_m2, catchment_m2: 20, storage: json.AsText(marks), accuracy }
}

fn WaterFinding.judged(self) -> Judged {
  (loss, tolerance) = (@loss_kl.units, @tolerance_kl.units)
  Judged { from: @from, to: @to, loss, tolerance, verdict: @verdict.name }
}

fn SaltFinding.judged(self) -> Judged {
  (loss, tolerance) = (@loss_kg.units, @tolerance_kg * 1_000_000)
  Judged { from: @from, to: @to, loss, tolerance, verdict: @verdict.name }
}

// Returns the verdicts that it came across. Records and periods' ends often share a moment.
fn expect_as_modelled(seed: u64) -> List<Text> {
  var rng = random.new(seed), opened = Set<PondId>(), history = List<(Moment, Event)>()
  var now = Moment.epoch()
  for _ in 0..rng.below(80) {
    now += 1h * rng.below(2)
    history.push((now, any_event(edit rng, edit opened)))
  }

  from = Moment.epoch() + 1h * rng.below(20)
  to = from + 1h * rng.below(30)
  stretch = stretch_of(history, from, to)
  var verdicts = List<Text>()
  for id in [PondId(0), PondId(1), PondId(2)] {
    (pond, lines) = (any_pond(edit rng), hindsight.lines(history, id))
    (water, salt) = (hindsight.water(lines, pond, from, to), hindsight.salt(lines, pond, from, to))
    found = judge(id, pond, stretch)
    expect found.water.map(part => part.judged()) == water
    expect found.salt.map(part => part.judged()) == salt
    expect found.leaking == (water?.verdict == "loss" or salt?.verdict == "loss")
    verdicts.push("water {water?.verdict else "none"}")
    verdicts.push("salt {salt?.verdict else "none"}")
  }

  verdicts
}

test "thousands of histories are judged as the model judges them, with every verdict" {
  var counts = Map<Text, Int>()
  for seed in 0..5_000 {
    for seen in expect_as_modelled(u64(seed)) { counts.increment(seen) }
  }

  expect counts.size == 9 and counts.all((_, count) => count > 100)
}

test "any history is judged as the model judges it" (seed: u64) { _ = expect_as_modelled(seed) }

// The pond's true level doesn't change, and its gauge is off by as much as it may be, each way.
test "a still pond is within, wherever its level is on any table" (seed: u64) {
  var rng = random.new(seed)
  (id, pond) = (PondId(0), any_pond(edit rng))
  (marks, mm) = (pond.storage.value, pond.accuracy.level_mm)
  top = marks[marks.size - 1].level_m.units
  for truth in 0..=top by 7 {
    (low, high) = (max(truth - mm, 0), min(truth + mm, top))
    for shown in [[low, high], [high, low]] {
      history = List.filled_by(2, at => {
        volume_kl =
          storage.volume_at(marks, Metres.units(shown[at])) else panic("it's on the table")
        (Moment.epoch() + 1h * at, Event.level(PondVolume { pond_id: id, volume_kl }))
      })

      expect judge(id, pond, stretch_of(history)).water?.verdict == :within
    }
  }
}

// ## Nearly dry ponds

// A millimetre is a litre. The pond loses only what evaporates or is released, its rate and its
// levels are each as far off as they may be or less, and everything else is exact.
fn sound_history(edit rng: Rng, pond_id: PondId) -> List<(Moment, Event)> {
  var history: List<(Moment, Event)> = [
    (Moment.epoch(), :daily_evaporation(PondVolume { pond_id, volume_kl: 0.01 })),
  ]
  var litres = 0
  for day in 1..60 {
    litres = max(litres - 8 - rng.below(5), 0)
    (at, amount) = (Moment.epoch() + 24h * day, rng.below(25))
    volume_kl = Kilolitres.units(amount)
    if rng.below(8) == 0 and amount <= litres {
      litres -= amount
      history.push((at, :release(Release { pond_id, outlet_id: OutletId(1), volume_kl })))
    } else {
      litres += amount
      history.push((at, :rain(PondVolume { pond_id, volume_kl })))
    }

    if rng.below(3) > 0 {
      shown = max(litres + [-10, -10, -10, -4, 10][rng.below(5)], 0)
      history.push((at, :level(PondVolume { pond_id, volume_kl: Kilolitres.units(shown) })))
    }
  }

  history
}

test "a sound pond that keeps drying out shows no loss, in any period" {
  marks: Storage = [Mark { level_m: 1, volume_kl: 1 }]
  pond = Pond { name: "pond", surface_m2: 1, catchment_m2: 1, storage: json.AsText(marks) }
  for seed in 0..1_000 {
    var rng = random.new(u64(seed))
    history = sound_history(edit rng, PondId(0))
    from = Moment.epoch() + 12h * rng.below(60)
    stretch = stretch_of(history, from, from + 12h * rng.below(60))
    expect judge(PondId(0), pond, stretch).water?.verdict != :loss
  }
}
