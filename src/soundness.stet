// What really happened to a pond, as against what was recorded, and the proof that errors within
// its accuracy never make it seem to lose or gain water. Only claims use this.
//
// Real amounts are in hundredths of a litre, so that a percentage of a booked one is exact.
import ./books { Books, Event, litres_between }
import ./leaks
import ./logbook { Logbook, Span, WaterReading }
import ./site { Accuracy, Pond, PondId }
import ./storage { Mark, is_on }
import ./units { Kilolitres }

pub data Happening {
  at: Moment,
  event: Event,
  evaporated: Int,  // From the pond, since the happening before.
  volume: Int,      // The rain, or what passed the meter. At a plant, that's the feed.
  clean: Int,       // What passed a plant's other meter.
}

// What the pond really gained by the event.
spec fn Happening.gain(self, id: PondId) -> Int {
  match @event {
    :inflow(flow) if flow.pond_id == id => @volume
    :rain(fall) if fall.pond_id == id => @volume
    :transfer(pumped) if pumped.pond_id == id => -@volume
    :transfer(pumped) if pumped.to_pond_id == id => @volume
    :treatment(run) if run.feed_pond_id == id => -@volume
    :treatment(run) if run.clean_pond_id == id => @clean
    :treatment(run) if run.brine_pond_id == id => @volume - @clean
    :release(pumped) if pumped.pond_id == id => -@volume
    else => 0
  }
}

spec fn is_near(real: Int, booked: Kilolitres, percent: Int) -> Bool {
  (real - 100 * booked.units).abs() <= percent * booked.units
}

// Whatever measured this pond's part in the event was within its accuracy.
spec fn Happening.is_accurate(self, id: PondId, accuracy: Accuracy) -> Bool {
  if not @event.pond_ids().has(id) { return true }
  meter = accuracy.meter_percent
  match @event {
    :inflow(flow) => is_near(@volume, flow.volume_kl, meter)
    :rain(fall) => is_near(@volume, fall.volume_kl, accuracy.rain_percent)
    :transfer(pumped) => is_near(@volume, pumped.volume_kl, meter)
    :treatment(run) => (id == run.clean_pond_id or is_near(@volume, run.feed_kl, meter))
      and (id == run.feed_pond_id or is_near(@clean, run.clean_kl, meter))
    :release(pumped) => is_near(@volume, pumped.volume_kl, meter)
    else => true
  }
}

// No span covers its pond's opening, and a plant has three different ponds.
spec fn Happening.fits_a_span(self, id: PondId) -> Bool {
  match @event {
    :opening(held) => held.pond_id != id
    :treatment(run) => run.feed_pond_id != run.clean_pond_id
      and run.feed_pond_id != run.brine_pond_id
      and run.clean_pond_id != run.brine_pond_id
    else => true
  }
}

// The gauge showed a level that the table turned into `booked`, and the true level was within `mm`
// of that. It needn't be a whole millimetre, so the truth lies between two points of the table.
// Their volumes are rounded down, so it may be most of a litre above the higher one's.
spec fn is_near_level(marks: [Mark], mm: Int, booked: Kilolitres, real: Int) -> Bool {
  any low: Mark, shown: Mark, high: Mark {
    is_on(marks, low)
      and is_on(marks, shown)
      and is_on(marks, high)
      and shown.volume_kl == booked
      and 0 <= shown.level_m.units - low.level_m.units <= mm
      and 0 <= high.level_m.units - shown.level_m.units <= mm
      and 100 * low.volume_kl.units <= real < 100 * (high.volume_kl.units + 1)
  }
}

// A reading is within `level_mm` of the truth, either by the table or over the surface.
spec fn is_well_gauged(pond: Pond, booked: Kilolitres, real: Int) -> Bool {
  mm = pond.accuracy.level_mm
  is_near_level(pond.storage.value, mm, booked, real)
    or (100 * booked.units - real).abs() <= 100 * mm * pond.surface_m2
}

// The event is such a level or opening of the pond.
spec fn reads_true(event: Event, id: PondId, pond: Pond, real: Int) -> Bool {
  match event {
    :level(found) => found.pond_id == id and is_well_gauged(pond, found.volume_kl, real)
    :opening(held) => held.pond_id == id and is_well_gauged(pond, held.volume_kl, real)
    else => false
  }
}

// Rounding can put a reading beyond the gauge's error, but by less than a litre, and only low. So
// it can't add a whole litre to the difference between two.
proof fn within_gauge_error(pond: Pond, error: Int, booked: Kilolitres, real: Int) {
  require leaks.covers_gauge(pond, error)
  claim if is_well_gauged(pond, booked, real) {
    -100 * (error + 1) < 100 * booked.units - real <= 100 * error
  }

  (marks, mm) = (pond.storage.value, pond.accuracy.level_mm)
  prove every low: Mark, high: Mark {
    if is_on(marks, low)
        and is_on(marks, high)
        and 0 <= high.level_m.units - low.level_m.units <= mm {
      high.volume_kl.units - low.volume_kl.units <= error
    }
  } by {
    storage.rises_at_most(marks, mm, error, low, high)
  }
}

// What the pond would hold if the records were exact, and nothing were unexplained.
spec fn expected(books: Books, id: PondId) -> Int {
  100 * (books.tally(id).litres + books.tally(id).lost_litres)
}

// The litres that the pond's rate comes to by then, however few it holds.
spec fn by_rate(books: Books, id: PondId, until: Moment) -> Int {
  litres_between(books.daily_evaporation(id), books.at.seconds(), until.seconds())
}

// Returns what the books evaporated, which is all that the logbook then allows more for.
fn wait(edit books: Books, logbook: Logbook, until: Moment, id: PondId, pond: Pond) -> Kilolitres {
  claim expected(books, id) == expected(old books, id) - 100 * result.units
  claim logbook.totals(books, id).doubt(pond.accuracy)
    == logbook.totals(old books, id).doubt(pond.accuracy)
      + pond.accuracy.evaporation_percent * result.units
  claim books.tally(id).lost_litres == (old books).tally(id).lost_litres
  claim result.units == min((old books).tally(id).litres, by_rate(old books, id, until))
  claim result >= 0

  wet = books.stock(id).water
  books.advance(until)
  wet - books.stock(id).water
}

// An event adds no more error than the logbook allows for.
fn enter(edit books: Books, edit logbook: Logbook, happened: Happening, id: PondId, pond: Pond) {
  proved require happened.fits_a_span(id)
  claim if happened.is_accurate(id, pond.accuracy) {
    (expected(books, id) - expected(old books, id) - happened.gain(id)).abs()
      <= logbook.totals(books, id).doubt(pond.accuracy)
        - (old logbook).totals(old books, id).doubt(pond.accuracy)
  }

  claim if happened.event is :level(found) and found.pond_id == id {
    books.tally(id).litres == found.volume_kl.units and logbook.has_just_read(books, id)
  } else {
    books.tally(id).lost_litres <= (old books).tally(id).lost_litres
  }

  claim logbook.totals(books, id).doubt(pond.accuracy)
    >= (old logbook).totals(old books, id).doubt(pond.accuracy)
  claim if happened.event.pond_ids().has(id) {
    logbook.has_counted(happened.event, id, (old books).tally(id).litres, since: old logbook)
  } else {
    books.tally(id) == (old books).tally(id)
      and logbook.latest_level(id) == (old logbook).latest_level(id)
      and logbook.dry_levels(id) == (old logbook).dry_levels(id)
      and logbook.may_count_level(id) == (old logbook).may_count_level(id)
  }

  logbook.enter(edit books, happened.event)
  spec added = logbook.totals(books, id).since((old logbook).totals(old books, id))
  prove if happened.is_accurate(id, pond.accuracy) {
    (expected(books, id) - expected(old books, id) - happened.gain(id)).abs()
      <= added.doubt(pond.accuracy)
  } by {
    cases happened.event
  }
}

// From any books, a pond is read while it really holds `held`, and `history` ends with another
// level. Levels in between may be wrong by any amount.
pub fn sound_pond_is_within(
  take books: Books,
  take logbook: Logbook,
  id: PondId,
  pond: Pond,
  reading: Event,
  held: Int,
  history: [Happening],
  dry_levels_between: Size,
) -> ProofOnly<Bool> {
  proved require reads_true(reading, id, pond, held)
  proved require history.all(happened => happened.fits_a_span(id))
  claim result

  logbook.enter(edit books, reading)
  (from, first) = (books.at, logbook.latest_level(id) else panic("it was just read"))
  spec start = logbook.totals(books, id)
  spec accuracy = pond.accuracy
  error = leaks.gauge_error(pond)
  spec first_error = 100 * books.tally(id).litres - held
  proof within_gauge_error(pond, error, books.stock(id).water, held)
  spec var real = held
  spec var is_accurate = true
  for at, happened in history {
    invariant if is_accurate {
      (expected(books, id) - 100 * start.lost - real - first_error).abs()
        <= logbook.totals(books, id).doubt(accuracy) - start.doubt(accuracy)
    }

    invariant if at > 0 and history[at - 1].event is :level(found) and found.pond_id == id {
      books.tally(id).litres == found.volume_kl.units and logbook.has_just_read(books, id)
    }

    evaporated = wait(edit books, logbook, happened.at, id, pond)
    spec is_accurate = is_accurate
      and is_near(happened.evaporated, evaporated, accuracy.evaporation_percent)
      and happened.is_accurate(id, accuracy)
    spec real = real - happened.evaporated + happened.gain(id)
    enter(edit books, edit logbook, happened, id, pond)
  }

  proof within_gauge_error(pond, error, books.stock(id).water, real)
  last = logbook.latest_level(id) else panic("it has been read")
  found = leaks.judge_water(Span { from, to: books.at, first, last }, dry_levels_between, pond)
  proof_only(
    if is_accurate and history.last() is some(end) and reads_true(end.event, id, pond, real) {
      found.verdict == :within
    }
  )
}

// ## However little it holds
// The books evaporate only the water that they hold, so an accurate rate isn't enough for the
// above.

// The pond loses no more than its rate allows, and no more than it has.
spec fn Happening.dries_accurately(self, books: Books, id: PondId, pond: Pond, real: Int) -> Bool {
  @evaporated <= min((100 + pond.accuracy.evaporation_percent) * by_rate(books, id, @at), real)
}

// If it's a level of the pond, the volume that's booked is within `error` of the truth.
spec fn Happening.is_gauged_within(self, error: Int, id: PondId, real: Int) -> Bool {
  if @event is :level(found) and found.pond_id == id {
    (100 * found.volume_kl.units - real).abs() <= 100 * error
  }
}

// From any books, a pond is read while it really holds `held`, and the span ends at the last level
// in `history`.
pub fn sound_pond_never_loses(
  take books: Books,
  take logbook: Logbook,
  id: PondId,
  pond: Pond,
  reading: Event,
  held: Int,
  history: [Happening],
) -> ProofOnly<Bool> {
  proved require reads_true(reading, id, pond, held)
  proved require history.all(happened => happened.fits_a_span(id))
  claim result

  logbook.enter(edit books, reading)
  (from, first) = (books.at, logbook.latest_level(id) else panic("it was just read"))
  spec start = logbook.totals(books, id)
  spec accuracy = pond.accuracy
  error = leaks.gauge_error(pond)
  proof within_gauge_error(pond, error, books.stock(id).water, held)
  spec var real = held
  spec var is_accurate = true
  var second: WaterReading? = none
  for happened in history {
    // Once the pond is dry, all of its latest level's error is booked as lost for good.
    invariant if is_accurate {
      now = logbook.totals(books, id)
      counted = if second is some(next) { logbook.dry_levels(id) - next.dry_levels } else { 0 }
      allowed = 100 * error * (1 + counted) + now.doubt(accuracy) - start.doubt(accuracy)
      pending = if second is not none and logbook.may_count_level(id) { 100 * error } else { 0 }
      counted >= 0
        and now.doubt(accuracy) >= start.doubt(accuracy)
        and 100 * (now.lost - start.lost) <= allowed + pending
        and expected(books, id) - 100 * start.lost - real
          <= allowed + if books.tally(id).litres == 0 { pending } else { 0 }
    }

    invariant logbook.latest_level(id) is some(latest)
      and if is_accurate {
        counted = latest.dry_levels - (second else latest).dry_levels
        doubt = latest.totals().doubt(accuracy) - start.doubt(accuracy)
        counted >= 0
          and doubt >= 0
          and 100 * (latest.totals().lost - start.lost) <= 100 * error * (2 + counted) + doubt
      }

    spec is_accurate = is_accurate and happened.dries_accurately(books, id, pond, real)
    spec real = real - happened.evaporated + happened.gain(id)
    spec is_accurate = is_accurate
      and happened.is_accurate(id, accuracy)
      and happened.is_gauged_within(error, id, real)
    _ = wait(edit books, logbook, happened.at, id, pond)
    enter(edit books, edit logbook, happened, id, pond)
    if second is none and happened.event is :level(found) and found.pond_id == id {
      second = logbook.latest_level(id)
    }
  }

  last = logbook.latest_level(id) else panic("it has been read")
  dry_levels_between = last.dry_levels - (second else last).dry_levels
  found = leaks.judge_water(Span { from, to: books.at, first, last }, dry_levels_between, pond)
  proof_only(if is_accurate { found.verdict != :loss })
}
