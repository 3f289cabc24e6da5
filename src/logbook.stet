// Running totals of what has passed through each pond, and where they stood at its readings. With
// these, the logbooks at a period's two ends say nearly all about its spans, however long it is.
//
// A *dry level* is one after which the books had the pond dry, before its next. The books evaporate
// nothing from a dry pond, so if that level was too low, the next one doesn't make up for it.
import bytes { Bytes }
import ./books { Books, Event }
import ./site { Accuracy, PondId }
import ./stock { Stock }
import ./units { Kilograms, Kilolitres, Salinity, Salt, Water }

// A pond's totals, straight after a level or its opening.
pub data WaterReading {
  lost: Kilolitres,
  metered: Water,
  rain: Water,
  evaporated: Kilolitres,
  dry_levels: Int,  // All that came before this one.
}

// A pond's totals, straight after a sample with no crust or its opening.
pub data SaltReading {
  lost: Kilograms,
  held: Salt,
  salinity: Salinity,
  moved_mg: i128,
  unsampled_inflows: Int,
}

pub data Span<Reading> { from: Moment, to: Moment, first: Reading, last: Reading }

data Log {
  metered: Water = 0,  // Both in and out.
  rain: Water = 0,
  unevaporated: Kilolitres = 0,  // What it holds, plus all that has evaporated.
  moved_mg: i128 = 0,            // Both in and out. Pumping to and fro has no limit.
  unsampled_inflows: Int = 0,
  dry_levels: Int = 0,
  // The latest is a dry level if the pond's next event finds it dry.
  may_count_level: Bool = false,

  // From the opening, or the first reading until there is one, to the latest.
  water: Span<WaterReading>? = none,
  salt: Span<SaltReading>? = none,
}

pub type Logbook { ponds: Map<PondId, Log> = Map() }
pub Logbook is Bytes

pub fn Logbook.new() -> Logbook { Logbook {} }

fn Logbook.log(self, id: PondId) -> Log { @ponds.get(id) else Log {} }

pub fn Logbook.latest_level(self, id: PondId) -> WaterReading? { @log(id).water?.last }

// A WaterReading, or the difference between two, in exact litres.
pub spec data Totals { lost: Int, metered: Int, rain: Int, evaporated: Int }

pub spec fn WaterReading.totals(self) -> Totals {
  Totals {
    lost: @lost.units,
    metered: @metered.units,
    rain: @rain.units,
    evaporated: @evaporated.units,
  }
}

pub spec fn Logbook.totals(self, books: Books, id: PondId) -> Totals {
  Totals {
    lost: books.tally(id).lost_litres,
    metered: @log(id).metered.units,
    rain: @log(id).rain.units,
    evaporated: @log(id).unevaporated.units - books.tally(id).litres,
  }
}

pub spec fn Totals.since(self, start: Totals) -> Totals {
  Totals {
    lost: @lost - start.lost,
    metered: @metered - start.metered,
    rain: @rain - start.rain,
    evaporated: @evaporated - start.evaporated,
  }
}

// How far off these flows may be, in hundredths of a litre.
pub spec fn Totals.doubt(self, accuracy: Accuracy) -> Int {
  accuracy.meter_percent * @metered
    + accuracy.rain_percent * @rain
    + accuracy.evaporation_percent * @evaporated
}

pub spec fn Logbook.has_just_read(self, books: Books, id: PondId) -> Bool {
  @latest_level(id) is some(reading) and reading.totals() == @totals(books, id)
}

pub spec fn Logbook.dry_levels(self, id: PondId) -> Int { @log(id).dry_levels }
pub spec fn Logbook.may_count_level(self, id: PondId) -> Bool { @log(id).may_count_level }

// It has logged one more event of the pond, which held `litres` just before.
pub spec fn Logbook.has_counted(
  self,
  event: Event,
  id: PondId,
  litres: Int,
  since: Logbook,
) -> Bool {
  is_counted = since.may_count_level(id) and litres == 0
  @dry_levels(id) == since.dry_levels(id) + (if is_counted { 1 } else { 0 }) and match event {
    :opening(_) => not @may_count_level(id)
    :level(found) => @latest_level(id)?.dry_levels == @dry_levels(id)
      and @may_count_level(id)
        == (since.latest_level(id) is not none and (litres > 0 or found.volume_kl > 0))
    else => @latest_level(id) == since.latest_level(id)
      and @may_count_level(id) == (since.may_count_level(id) and not is_counted)
  }
}

spec fn Logbook.has_logged(self, books: Books, event: Event, id: PondId, since: Totals) -> Bool {
  added = @totals(books, id).since(since)
  added.evaporated == 0
    and added.metered == metered(event, id).units
    and added.rain == (if event is :rain(fall) { fall.volume_kl.units } else { 0 })
    and if event is :opening(_) | :level(_) { @has_just_read(books, id) }
}

// Applies an event to the books, and logs it. It has to be given all of their events.
pub fn Logbook.enter(edit self, edit books: Books, event: Event) {
  claim every id: PondId { books.tally(id) == (old books).after(event, id) }
  claim every id: PondId {
    if event.pond_ids().has(id) {
      @has_logged(books, event, id, since: (old self).totals(old books, id))
        and @has_counted(event, id, (old books).tally(id).litres, since: old self)
    } else {
      @log(id) == (old self).log(id)
    }
  }

  stocks = Map.of(event.pond_ids(), id => (id, books.stock(id)))
  books.apply(event)
  for id, before in stocks {
    invariant every each: PondId {
      if stocks.has(each) and not _rest.has(each) {
        @has_logged(books, event, each, since: (old self).totals(old books, each))
          and @has_counted(event, each, (old books).tally(each).litres, since: old self)
      } else {
        @log(each) == (old self).log(each)
      }
    }

    edit log = @ponds.get_or_insert(id, Log {})
    log.add_flows(event, id, before, books)
    log.count_dry_level(event, before)
    log.add_readings(event, books.at, books.stock(id))
  }
}

fn Log.add_flows(edit self, event: Event, id: PondId, before: Stock, books: Books) {
  after = books.stock(id)
  @metered += metered(event, id)
  if event is :rain(fall) { @rain += fall.volume_kl }
  @unevaporated += after.water - before.water
  if event is :opening(_) { return }

  moved = after.salt - before.salt + (after.unexplained.salt - before.unexplained.salt)
  @moved_mg += moved.abs().units
  if pumped_from(event, id) is some(source) and books.stock(source).needs_sample {
    @unsampled_inflows += 1
  }
}

// What the meters read for one of the event's ponds. A plant's brine is worked out from two.
fn metered(event: Event, id: PondId) -> Water {
  match event {
    :inflow(flow) => flow.volume_kl
    :transfer(pumped) => pumped.volume_kl
    :release(pumped) => pumped.volume_kl
    :treatment(run) if id == run.feed_pond_id => run.feed_kl
    :treatment(run) if id == run.clean_pond_id => run.clean_kl
    :treatment(run) => run.feed_kl + run.clean_kl
    :opening(_) | :rain(_) | :daily_evaporation(_) | :haul(_) | :level(_) | :sample(_) => 0
  }
}

// The pond from which the event pumps anything into this one.
fn pumped_from(event: Event, id: PondId) -> PondId? {
  match event {
    :transfer(pumped) if id == pumped.to_pond_id and pumped.volume_kl > 0 => pumped.pond_id
    :treatment(run) if id == run.clean_pond_id and run.clean_kl > 0 => run.feed_pond_id
    :treatment(run) if id == run.brine_pond_id and run.feed_kl > 0 => run.feed_pond_id
    else => none
  }
}

// An opening or a pond's first level is never between a span's ends, so it's never counted.
fn Log.count_dry_level(edit self, event: Event, before: Stock) {
  if @may_count_level and before.water == 0 {
    @dry_levels += 1
    @may_count_level = false
  }

  match event {
    :opening(_) => @may_count_level = false
    :level(found) =>
      @may_count_level = @water is not none and (before.water > 0 or found.volume_kl > 0)
    else => {}
  }
}

fn Log.add_readings(edit self, event: Event, at: Moment, stock: Stock) {
  match event {
    :opening(held) => {
      @water = extended(none, at, @water_reading(stock))
      @salt = extended(none, at, @salt_reading(stock, held.salinity_mg_l))
    }
    :level(_) => @water = extended(@water, at, @water_reading(stock))
    :sample(found) if not stock.has_crust_sample =>
      @salt = extended(@salt, at, @salt_reading(stock, found.salinity_mg_l))
    else => {}
  }
}

fn Log.water_reading(self, stock: Stock) -> WaterReading {
  WaterReading {
    lost: stock.unexplained.water,
    metered: @metered,
    rain: @rain,
    evaporated: @unevaporated - stock.water,
    dry_levels: @dry_levels,
  }
}

fn Log.salt_reading(self, stock: Stock, salinity: Salinity) -> SaltReading {
  SaltReading {
    lost: stock.unexplained.salt,
    held: stock.salt,
    salinity,
    moved_mg: @moved_mg,
    unsampled_inflows: @unsampled_inflows,
  }
}

fn extended<Reading: Plain>(span: Span<Reading>?, to: Moment, last: Reading) -> Span<Reading> {
  Span { from: span?.from else to, to, first: span?.first else last, last }
}

// The logbook as a period begins, before any record of that moment, and as it ends.
pub type Stretch {
  from: Moment,
  before: Logbook,
  after: Logbook,
  next_levels: Map<PondId, WaterReading>,  // The period's first, for each pond that's undecided.
}

// The two logbooks don't say all for a few ponds, so `first_levels` is asked for the first level of
// each of those in the period.
pub fn Stretch.new<E>(
  from: Moment,
  take before: Logbook,
  take after: Logbook,
  first_levels: fn(List<PondId>) -> Map<PondId, WaterReading> fails E,
) -> Stretch {
  var stretch = Stretch { from, before, after, next_levels: Map() }
  stretch.next_levels =
    first_levels(stretch.before.ponds.keys().filter(id => stretch.is_undecided(id)))
  stretch
}

// Its span starts before the period, at a level that may since have proved a dry one.
fn Stretch.is_undecided(self, id: PondId) -> Bool {
  (span, before) = (@water(id) else return false, @before.log(id))
  span.from < @from and before.may_count_level and span.last.dry_levels > before.dry_levels
}

// How many dry levels lie between the ends of the span that `water` returns. A reading's running
// total leaves out that reading itself, so this needs a total that takes in the span's first.
pub fn Stretch.dry_levels_between(self, id: PondId, span: Span<WaterReading>) -> Size {
  through_first = if @is_undecided(id) {
    // The pond may have dried out after the period began. By its next level, that's settled.
    @next_levels[id].dry_levels
  } else if span.from < @from {
    // The first was counted before the period began, or else it hasn't been since.
    @before.log(id).dry_levels
  } else {
    // The first is the pond's opening or its first level of all, and those are never counted.
    span.first.dry_levels
  }

  span.last.dry_levels - through_first
}

pub fn Stretch.water(self, id: PondId) -> Span<WaterReading>? {
  span_since(@from, @before.log(id).water, try @after.log(id).water)
}

pub fn Stretch.salt(self, id: PondId) -> Span<SaltReading>? {
  span_since(@from, @before.log(id).salt, try @after.log(id).salt)
}

// If `whole` begins in the period, that's at the opening, or else there's no earlier reading.
fn span_since<Reading: Plain>(
  from: Moment,
  before: Span<Reading>?,
  whole: Span<Reading>,
) -> Span<Reading>? {
  span = if whole.from >= from {
    whole
  } else {
    earlier = before else panic("the first reading was before the period")
    Span { ..whole, from: earlier.to, first: earlier.last }
  }

  if span.from < span.to { span } else { none }
}
