// A slow model of the leak report. It keeps every line of a pond's history and searches it for the
// span, so it shares nothing with the logbook but the books.
import ./books { Books, Event, Transfer, Treatment }
import ./site { Pond, PondId }

// What one record, and the evaporation that led up to it, did to the pond. Amounts are in litres
// and milligrams.
pub data Line {
  at: Moment,
  is_opening: Bool = false,
  is_level: Bool = false,
  sampled_mg_l: Int? = none,
  metered: Int = 0,
  rain: Int = 0,
  evaporated: Int = 0,
  flowed_mg: Int = 0,
  is_doubted: Bool = false,
  lost_litres: Int = 0,
  lost_mg: Int = 0,
  held_mg: Int = 0,
  litres_before: Int = 0,
  litres_after: Int = 0,
}

// To see what a pump carries, it's sent to empty ponds.
const jar = PondId(-1)
const other_jar = PondId(-2)

fn Line.pour(edit self, books: Books, from_jar: PondId) {
  @flowed_mg = books.stock(from_jar).salt.units
  @is_doubted = books.stock(from_jar).needs_sample
}

fn Line.pump(edit self, take books: Books, event: Event, id: PondId) {
  match event {
    :transfer(pumped) => {
      books.transfer(Transfer { ..pumped, to_pond_id: jar })
      @metered = pumped.volume_kl.units
      if id == pumped.to_pond_id {
        @pour(books, jar)
      } else {
        @flowed_mg = books.stock(jar).salt.units
      }
    }
    :release(pumped) => {
      books.transfer(Transfer { pond_id: id, to_pond_id: jar, volume_kl: pumped.volume_kl })
      @metered = pumped.volume_kl.units
      @flowed_mg = books.stock(jar).salt.units
    }
    :treatment(run) => {
      books.treat(Treatment { ..run, clean_pond_id: jar, brine_pond_id: other_jar })
      if id != run.clean_pond_id { @metered += run.feed_kl.units }
      if id != run.feed_pond_id { @metered += run.clean_kl.units }
      @flowed_mg = (books.stock(jar).salt + books.stock(other_jar).salt).units
      if id == run.clean_pond_id { @pour(books, jar) }
      if id == run.brine_pond_id { @pour(books, other_jar) }
    }
    else => panic("it isn't a pump")
  }
}

pub fn lines(history: [(Moment, Event)], id: PondId) -> List<Line> {
  var books = Books(), all = List<Line>()
  for (at, event) in history {
    wet = books.stock(id).water
    books.advance(at)
    before = books.stock(id)
    var line = Line { at, evaporated: (wet - before.water).units }
    if event.pond_ids().has(id) {
      match event {
        :opening(held) => line = Line {
          ..line,
          is_opening: true,
          is_level: true,
          sampled_mg_l: held.salinity_mg_l,
        }
        :inflow(flow) => {
          line.metered = flow.volume_kl.units
          line.flowed_mg = flow.volume_kl.units * flow.salinity_mg_l
        }
        :rain(fall) => line.rain = fall.volume_kl.units
        :daily_evaporation(_) => {}
        :transfer(_) | :treatment(_) | :release(_) => line.pump(books, event, id)
        :haul(dug) => line.flowed_mg = dug.salt_kg * 1_000_000
        :level(_) => line.is_level = true
        :sample(found) => if before.dissolved() == before.salt {
          line.sampled_mg_l = found.salinity_mg_l
        }
      }
    }

    books.apply(event)
    after = books.stock(id)
    lost = after.unexplained.minus(before.unexplained)
    all.push(Line {
      ..line,
      lost_litres: lost.water.units,
      lost_mg: lost.salt.units,
      held_mg: after.salt.units,
      litres_before: before.water.units,
      litres_after: after.water.units,
    })
  }

  all
}

// The span's lines, from its first reading to its last.
fn span(all: [Line], from: Moment, to: Moment, is_reading: fn(Line) -> Bool) -> List<Line>? {
  last = try all.find_last_where(line => is_reading(line) and from <= line.at < to)
  first = try (all.find_where(line => line.is_opening and from <= line.at < to)
    else all.find_last_where(line => is_reading(line) and line.at < from)
    else all.find_where(line => is_reading(line)))
  if all[first].at == all[last].at { none } else { copy all[first..last + 1] }
}

pub data Judged { from: Moment, to: Moment, loss: Int, tolerance: Int, verdict: Text }

fn judged(lines: [Line], loss: Int, tolerance: Int, is_unknown: Bool = false) -> Judged {
  verdict = if loss.abs() <= tolerance { "within" } else if loss > 0 { "loss" } else { "gain" }
  Judged {
    from: lines[0].at,
    to: lines[lines.size - 1].at,
    loss,
    tolerance,
    verdict: if is_unknown { "unknown" } else { verdict },
  }
}

// It finds the widest step first, and rounds last.
fn gauge_litres(pond: Pond) -> Int {
  var litres = pond.surface_m2, mm = 1
  points = [(0, 0)] + pond.storage.value.map(mark => (mark.volume_kl.units, mark.level_m.units))
  for at in 1..points.size {
    (layer, span) = (points[at].0 - points[at - 1].0, points[at].1 - points[at - 1].1)
    if layer * mm > litres * span {
      litres = layer
      mm = span
    }
  }

  (pond.accuracy.level_mm * litres).ceil_div(mm)
}

// Whether the pond was dry after the level that these lines begin with, and before its next.
fn dries_after(lines: [Line]) -> Bool {
  if lines[0].litres_before == 0 and lines[0].litres_after == 0 { return false }
  next = 1 + (lines[1..].find_where(line => line.is_level) else panic("a level ends the span"))
  lines[..next].any(line => line.litres_after == 0)
    or lines[1..next + 1].any(line => line.litres_before == 0)
}

pub fn water(all: [Line], pond: Pond, from: Moment, to: Moment) -> Judged? {
  spanned = try span(all, from, to, line => line.is_level)
  accuracy = pond.accuracy
  percents = spanned[1..].sum(line => {
    accuracy.meter_percent * line.metered
      + accuracy.rain_percent * line.rain
      + accuracy.evaporation_percent * line.evaporated
  })

  var gaugings = 2
  for at in 1..spanned.size - 1 {
    if spanned[at].is_level and dries_after(spanned[at..]) { gaugings += 1 }
  }

  tolerance = gaugings * gauge_litres(pond) + percents.ceil_div(100)
  judged(spanned, spanned[1..].sum(line => line.lost_litres), tolerance)
}

pub fn salt(all: [Line], pond: Pond, from: Moment, to: Moment) -> Judged? {
  spanned = try span(all, from, to, line => line.sampled_mg_l is not none)
  (accuracy, covered) = (pond.accuracy, spanned[1..])
  var percents =
    (accuracy.sample_percent + accuracy.meter_percent) * covered.sum(line => line.flowed_mg)
  for end in [spanned[0], spanned[spanned.size - 1]] {
    percents += accuracy.sample_percent * end.held_mg
    percents += 100 * gauge_litres(pond) * (try end.sampled_mg_l)
  }

  tolerance = percents.ceil_div(100).round_up(1_000_000)
  judged(
    spanned,
    covered.sum(line => line.lost_mg),
    tolerance,
    covered.any(line => line.is_doubted),
  )
}
