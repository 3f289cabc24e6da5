// The field's accounts of water and salt at one moment, and how each event changes them.
import error
import json { Json }
import ./site { OutletId, Plant, PondId }
import ./stock { Parcel, Stock }
import ./tally { Flow, Tally }
import ./units {
  Kilograms, Kilolitres, Load, Salinity, Salt, Share, Volume, Water, Weight, salt_in, share_of,
}

pub data Inflow { pond_id: PondId, volume_kl: Volume, salinity_mg_l: Salinity }
pub data PondVolume { pond_id: PondId, volume_kl: Volume }
pub data Sample { pond_id: PondId, salinity_mg_l: Salinity }
pub data Release { pond_id: PondId, outlet_id: OutletId, volume_kl: Volume }
pub data Haul { pond_id: PondId, outlet_id: OutletId, salt_kg: Weight }

pub data Transfer { pond_id: PondId, to_pond_id: PondId, volume_kl: Volume }
  where pond_id != to_pond_id, "must be between two different ponds"

pub data Treatment {
  feed_pond_id: PondId,
  clean_pond_id: PondId,
  brine_pond_id: PondId,
  feed_kl: Volume,
  clean_kl: Volume,
  rejection_percent: Share,
} where clean_kl <= feed_kl

pub fn Treatment.at_plant(plant: Plant, feed_kl: Volume, clean_kl: Volume) -> Treatment {
  Treatment {
    feed_pond_id: plant.feed_pond_id,
    clean_pond_id: plant.clean_pond_id,
    brine_pond_id: plant.brine_pond_id,
    feed_kl,
    clean_kl,
    rejection_percent: plant.rejection_percent,
  }
}

// Events are in volumes and not depths, so a new survey of a pond doesn't rewrite its past.
pub type Event =
  | opening(Inflow)
  | inflow(Inflow)
  | rain(PondVolume)
  | daily_evaporation(PondVolume)
  | transfer(Transfer)
  | treatment(Treatment)
  | release(Release)
  | haul(Haul)
  | level(PondVolume)
  | sample(Sample)

pub Event is Json { tag = :member("kind") }

pub fn Event.pond_ids(self) -> List<PondId> {
  match self {
    :opening(flow) | :inflow(flow) => [flow.pond_id]
    :rain(amount) | :daily_evaporation(amount) | :level(amount) => [amount.pond_id]
    :transfer(pumped) => [pumped.pond_id, pumped.to_pond_id]
    :treatment(run) => [run.feed_pond_id, run.clean_pond_id, run.brine_pond_id]
    :release(pumped) => [pumped.pond_id]
    :haul(dug) => [dug.pond_id]
    :sample(found) => [found.pond_id]
  }
}

pub data Account { stock: Stock = Stock(), daily_evaporation: Volume = 0 }

// All that an outlet has had.
pub type Sent {
  pub readonly water: Water = 0,
  pub readonly salt: Salt = 0,
  pub readonly unsampled: Water = 0,  // It needed a sample, so `salt` may be too low.
  pub readonly hauled: Salt = 0,
}
  claim @unsampled <= @water
  claim @hauled <= @salt

pub Sent is Json {
  water as "water_kl"
  salt as "salt_kg"
  unsampled as "unsampled_kl"
  hauled as "hauled_kg"
}

pub fn Sent.load(self) -> Load { Load { water: @water, salt: @salt } }

fn Sent.add(edit self, parcel: Parcel) {
  @water += parcel.water
  @salt += parcel.salt
  if parcel.needs_sample { @unsampled += parcel.water }
}

fn Sent.add_haul(edit self, weighed: Salt) {
  @salt += weighed
  @hauled += weighed
}

pub type Books {
  pub readonly at: Moment,
  pub readonly ponds: Map<PondId, Account> = Map(),
  pub readonly opening: Load = Load {},
  pub readonly wells: Load = Load {},
  pub readonly rain: Water = 0,
  pub readonly evaporated: Water = 0,
  pub readonly released: Map<OutletId, Sent> = Map(),
}
  // All of the salt that came in is in a pond, in a recorded outflow or unexplained.
  claim @opening.salt + @wells.salt
    == @ponds.values().sum(pond => pond.stock.salt)
      + @released.values().sum(sent => sent.salt)
      + @ponds.values().sum(pond => pond.stock.unexplained.salt)

  // So is all of the water, unless it has evaporated.
  claim @opening.water + @wells.water + @rain
    == @ponds.values().sum(pond => pond.stock.water)
      + @released.values().sum(sent => sent.water)
      + @ponds.values().sum(pond => pond.stock.unexplained.water)
      + @evaporated

pub Books is Json

pub fn Books.new() -> Books { Books { at: Moment.epoch() } }

// Books of these ponds alone, which open with what they hold and can't explain.
pub fn Books.only(self, ids: Set<PondId>) -> Books {
  var ponds = copy @ponds
  ponds.retain((id, _) => ids.has(id))
  opening = Load {
    water: ponds.values().sum(pond => pond.stock.water)
      + ponds.values().sum(pond => pond.stock.unexplained.water),
    salt: ponds.values().sum(pond => pond.stock.salt)
      + ponds.values().sum(pond => pond.stock.unexplained.salt),
  }

  Books { at: @at, ponds, opening }
}

// A pond is empty until an event names it.
pub fn Books.stock(self, id: PondId) -> Stock { @ponds.get(id)?.stock else Stock() }

spec fn tally_in(ponds: Map<PondId, Account>, id: PondId) -> Tally {
  (ponds.get(id)?.stock else Stock()).tally()
}

pub spec fn Books.tally(self, id: PondId) -> Tally { tally_in(@ponds, id) }

// What a meter of this much out of the pond carries.
pub spec fn Books.outflow(self, from: PondId, volume: Volume) -> Flow {
  @tally(from).metered(volume.units).outflow(volume.units)
}

// Pond `id`, once that has left.
pub spec fn Books.after_outflow(self, from: PondId, volume: Volume, id: PondId) -> Tally {
  if id == from { @tally(id).metered(volume.units).drawn(volume.units) } else { @tally(id) }
}

pub spec fn Books.after_transfer(self, pumped: Transfer, id: PondId) -> Tally {
  @after_outflow(pumped.pond_id, pumped.volume_kl, id)
    .filled(@outflow(pumped.pond_id, pumped.volume_kl).only_if(id == pumped.to_pond_id))
}

pub spec fn Books.after_treatment(self, run: Treatment, id: PondId) -> Tally {
  feed = @outflow(run.feed_pond_id, run.feed_kl)
  clean = feed.clean(run.clean_kl.units, run.rejection_percent.units)
  @after_outflow(run.feed_pond_id, run.feed_kl, id)
    .filled(clean.only_if(id == run.clean_pond_id))
    .filled(feed.brine(clean).only_if(id == run.brine_pond_id))
}

// What an event makes of pond `id`.
pub spec fn Books.after(self, event: Event, id: PondId) -> Tally {
  pond = @tally(id)
  match event {
    :opening(held) if held.pond_id == id => pond.opened(held.volume_kl.units, held.salinity_mg_l)
    :inflow(flow) if flow.pond_id == id => pond.filled(Flow {
      litres: flow.volume_kl.units,
      mg: flow.volume_kl.units * flow.salinity_mg_l,
    })
    :rain(fall) if fall.pond_id == id => pond.filled(Flow { litres: fall.volume_kl.units })
    :transfer(pumped) => @after_transfer(pumped, id)
    :treatment(run) => @after_treatment(run, id)
    :release(pumped) => @after_outflow(pumped.pond_id, pumped.volume_kl, id)
    :haul(dug) if dug.pond_id == id => pond.hauled(dug.salt_kg * 1_000_000)
    :level(found) if found.pond_id == id => pond.gauged(found.volume_kl.units)
    :sample(found) if found.pond_id == id => pond.sampled(found.salinity_mg_l)
    else => pond
  }
}

// Only the ponds' stocks differ, and what the outlets have had.
pub spec fn Books.is_only_pumped_from(self, before: Books) -> Bool {
  identical(self, Books { ..before, ponds: @ponds, released: @released })
    and every id: PondId { @daily_evaporation(id) == before.daily_evaporation(id) }
}

pub fn Books.sent_to(self, id: OutletId) -> Sent { @released.get(id) else Sent {} }

spec fn Books.has_sent(self, to: OutletId, flow: Flow, since: Books) -> Bool {
  @sent_to(to).water.units == since.sent_to(to).water.units + flow.litres
    and @sent_to(to).salt.units == since.sent_to(to).salt.units + flow.mg
    and @sent_to(to).unsampled.units
      == since.sent_to(to).unsampled.units + if flow.needs_sample { flow.litres } else { 0 }
    and @sent_to(to).hauled == since.sent_to(to).hauled
}

spec fn Books.has_hauled(self, to: OutletId, kg: Int, since: Books) -> Bool {
  (now, before) = (@sent_to(to), since.sent_to(to))
  now.salt.units == before.salt.units + kg * 1_000_000
    and now.hauled.units == before.hauled.units + kg * 1_000_000
    and now.water == before.water
    and now.unsampled == before.unsampled
}

// What evaporates between two times, which are in seconds.
pub spec fn litres_between(daily: Volume, from: Int, to: Int) -> Int {
  daily.units * to / 86_400 - daily.units * from / 86_400
}

// Rounding the running total, and not the interval, gives the same sum however time is divided.
fn evaporation_between(daily: Volume, from: Moment, to: Moment) -> Water {
  require Moment.epoch() <= from <= to
  claim result.units == litres_between(daily, from.seconds(), to.seconds())

  Kilolitres.units(
    Int(i128(daily.units) * to.seconds() / 86_400 - i128(daily.units) * from.seconds() / 86_400)
  )
}

pub fn Books.daily_evaporation(self, id: PondId) -> Volume {
  @ponds.get(id)?.daily_evaporation else 0
}

// What a pond will lose by then, if it has that much.
pub fn Books.evaporation(self, id: PondId, to: Moment) -> Water {
  evaporation_between(@daily_evaporation(id), @at, to)
}

// Lets time pass, and the ponds evaporate.
pub fn Books.advance(edit self, to: Moment) {
  require to >= @at
  claim identical(self, Books { ..old self, at: to, ponds: @ponds, evaporated: @evaporated })
  claim @at == to

  // Evaporation removes water and never removes salt.
  claim every id: PondId {
    @stock(id).salt == (old self).stock(id).salt and @stock(id).water <= (old self).stock(id).water
  }

  // Each pond loses its own rate, for as long as has passed.
  claim every id: PondId {
    daily = (old self).daily_evaporation(id)
    @tally(id)
        == (old self).tally(id).evaporated(litres_between(daily, (old @at).seconds(), to.seconds()))
      and @daily_evaporation(id) == daily
  }

  for _, edit pond in @ponds {
    @evaporated += pond.stock.evaporate(evaporation_between(pond.daily_evaporation, @at, to))
  }

  @at = to
}

fn account(edit ponds: Map<PondId, Account>, id: PondId) -> edit Account {
  ponds.get_or_insert(id, Account {})
}

// In milligrams and in litres, what the ponds hold plus what they can't explain. The claims on
// these stay beside those on the tally, since they say directly that pumping loses nothing.
spec fn salt_of(ponds: Map<PondId, Account>) -> Int {
  ponds.values().sum(pond => pond.stock.salt.units)
    + ponds.values().sum(pond => pond.stock.unexplained.salt.units)
}

spec fn water_of(ponds: Map<PondId, Account>) -> Int {
  ponds.values().sum(pond => pond.stock.water.units)
    + ponds.values().sum(pond => pond.stock.unexplained.water.units)
}

spec fn rate_in(ponds: Map<PondId, Account>, id: PondId) -> Int {
  ponds.get(id)?.daily_evaporation.units else 0
}

fn pour_in(edit ponds: Map<PondId, Account>, to: PondId, parcel: Parcel) {
  claim salt_of(ponds) == salt_of(old ponds) + parcel.salt.units
  claim water_of(ponds) == water_of(old ponds) + parcel.water.units

  claim every id: PondId {
    tally_in(ponds, id) == tally_in(old ponds, id).filled(parcel.flow().only_if(id == to))
      and rate_in(ponds, id) == rate_in(old ponds, id)
  }

  account(edit ponds, to).stock.receive(parcel)
}

// A meter is believed, so if it read more than the books held, the pond must have had more.
fn pump_out(edit ponds: Map<PondId, Account>, from: PondId, volume: Water) -> Parcel {
  claim salt_of(ponds) == salt_of(old ponds) - result.salt.units
  claim water_of(ponds) == water_of(old ponds) - volume.units

  spec source = tally_in(old ponds, from).metered(volume.units)
  claim result.flow() == source.outflow(volume.units)
  claim every id: PondId {
    tally_in(ponds, id)
        == (if id == from { source.drawn(volume.units) } else { tally_in(old ponds, id) })
      and rate_in(ponds, id) == rate_in(old ponds, id)
  }

  edit stock = account(edit ponds, from).stock
  if volume > stock.water { stock.correct_water(volume) }
  stock.draw(volume)
}

// Returns the clean water and the brine. Rejection is how much less salty the clean water is than
// the feed.
pub fn separate(feed: Parcel, clean_water: Water, rejection: Share) -> (Parcel, Parcel) {
  require clean_water <= feed.water
  claim result.0.water == clean_water and result.0.water + result.1.water == feed.water
  claim result.0.salt + result.1.salt == feed.salt

  claim result.0.flow() == feed.flow().clean(clean_water.units, rejection.units)
  claim result.1.flow() == feed.flow().brine(result.0.flow())

  // The clean water is less salty than the feed by the rejection, or a little more.
  claim 10_000 * result.0.salt.units * feed.water.units
    <= (10_000 - rejection.units) * feed.salt.units * clean_water.units

  // The clean water is never saltier than the feed.
  claim result.0.salt.units * feed.water.units <= feed.salt.units * clean_water.units

  if clean_water == 0 { return (Parcel { water: 0 }, feed) }
  untreated = feed.salt.units.mul_div(clean_water.units, feed.water.units, :floor) else never
  passed = Kilograms.units(share_of(untreated, 100 - rejection))
  (
    Parcel { ..feed, water: clean_water, salt: passed },
    Parcel { ..feed, water: feed.water - clean_water, salt: feed.salt - passed },
  )
}

pub fn Books.transfer(edit self, pumped: Transfer) {
  claim every id: PondId { @tally(id) == (old self).after_transfer(pumped, id) }
  claim @is_only_pumped_from(old self) and identical(@released, old @released)

  parcel = pump_out(edit @ponds, pumped.pond_id, pumped.volume_kl)
  pour_in(edit @ponds, pumped.to_pond_id, parcel)
}

pub fn Books.treat(edit self, run: Treatment) {
  claim every id: PondId { @tally(id) == (old self).after_treatment(run, id) }
  claim @is_only_pumped_from(old self) and identical(@released, old @released)

  feed = pump_out(edit @ponds, run.feed_pond_id, run.feed_kl)
  (clean, brine) = separate(feed, run.clean_kl, run.rejection_percent)
  pour_in(edit @ponds, run.clean_pond_id, clean)
  pour_in(edit @ponds, run.brine_pond_id, brine)
}

pub fn Books.release(edit self, pumped: Release) {
  claim every id: PondId {
    @tally(id) == (old self).after_outflow(pumped.pond_id, pumped.volume_kl, id)
  }

  claim @is_only_pumped_from(old self)
  claim every id: OutletId {
    @has_sent(
      id,
      (old self).outflow(pumped.pond_id, pumped.volume_kl).only_if(id == pumped.outlet_id),
      since: old self,
    )
  }

  // An outlet gets nothing saltier than the pond shows, so a pond within its limit can't break it.
  spec source = (old self).stock(pumped.pond_id)
  claim if pumped.volume_kl <= source.water and source.salinity() is some(salinity) {
    @sent_to(pumped.outlet_id).salt.units
      <= (old self).sent_to(pumped.outlet_id).salt.units + pumped.volume_kl.units * salinity
  }

  parcel = pump_out(edit @ponds, pumped.pond_id, pumped.volume_kl)
  @released.get_or_insert(pumped.outlet_id, Sent {}).add(parcel)
}

fn Books.haul(edit self, dug: Haul) {
  weighed = Kilograms(dug.salt_kg)
  account(edit @ponds, dug.pond_id).stock.haul(weighed)
  @released.get_or_insert(dug.outlet_id, Sent {}).add_haul(weighed)
}

// What a pond holds above its brim runs off to that outlet.
pub fn Books.overflow(edit self, from: PondId, brim: Volume, to: OutletId) {
  claim @is_only_pumped_from(old self)
  claim every id: PondId {
    before = (old self).tally(id)
    @tally(id) == if id == from { before.drawn(before.litres - brim.units) } else { before }
  }

  excess = @stock(from).water - brim
  if excess <= 0 { return }
  parcel = pump_out(edit @ponds, from, excess)
  @released.get_or_insert(to, Sent {}).add(parcel)
}

// For plans, in which any of these ponds that needs a level needs a sample too.
pub fn Books.doubt_ungauged(edit self, ids: [PondId]) {
  claim @is_only_pumped_from(old self)
  claim every id: PondId {
    before = (old self).tally(id)
    @tally(id) == if ids.has(id) { before.doubted_if_ungauged() } else { before }
  }

  for id in ids { account(edit @ponds, id).stock.doubt_if_ungauged() }
}

// An event has already happened, so none is refused, even if it overfills a pond.
pub fn Books.apply(edit self, event: Event) {
  claim every id: PondId { @tally(id) == (old self).after(event, id) }

  // No event touches a pond that it doesn't name.
  claim every id: PondId {
    if not event.pond_ids().has(id) { @tally(id) == (old self).tally(id) }
  }

  // Only a release or a haul reaches an outlet, and only the one that it names.
  claim every id: OutletId {
    if event is :release(pumped) and pumped.outlet_id == id {
      @has_sent(id, (old self).outflow(pumped.pond_id, pumped.volume_kl), since: old self)
    } else if event is :haul(dug) and dug.outlet_id == id {
      @has_hauled(id, dug.salt_kg, since: old self)
    } else {
      @sent_to(id) == (old self).sent_to(id)
    }
  }

  // Nothing evaporates in an event, and a pond's rate runs until the next one is set.
  claim @at == old @at and @evaporated == old @evaporated
  claim every id: PondId {
    @daily_evaporation(id)
      == if event is :daily_evaporation(rate) and rate.pond_id == id {
        rate.volume_kl
      } else {
        (old self).daily_evaporation(id)
      }
  }

  // Salt comes in just as the events say, and in no other way. An opening brings only the salt and
  // the water that the books didn't have yet.
  claim if event is :opening(held) {
    before = (old self).stock(held.pond_id)
    @opening.water - (old @opening).water == max(held.volume_kl - before.water, 0)
      and @opening.salt.units - (old @opening).salt.units
        == max(held.volume_kl.units * held.salinity_mg_l - before.salt.units, 0)
  } else {
    @opening == old @opening
  }

  claim @wells.salt.units - (old @wells).salt.units
    == if event is :inflow(flow) { flow.volume_kl.units * flow.salinity_mg_l } else { 0 }

  claim @wells.water - (old @wells).water == if event is :inflow(flow) { flow.volume_kl } else { 0 }
  claim @rain - old @rain == if event is :rain(fall) { fall.volume_kl } else { 0 }

  // Straight after its opening, a pond holds just what that says, whatever came before.
  claim if event is :opening(held) {
    @stock(held.pond_id).water == held.volume_kl
      and @stock(held.pond_id).salt.units == held.volume_kl.units * held.salinity_mg_l
      and not @stock(held.pond_id).needs_sample
  }

  // A haul changes no pond's water, dissolved salt or salinity, and is never a loss.
  claim if event is :haul(_) {
    every id: PondId {
      (now, before) = (@stock(id), (old self).stock(id))
      now.water == before.water
        and now.dissolved() == before.dissolved()
        and now.salinity() == before.salinity()
        and now.unexplained.water == before.unexplained.water
        and now.unexplained.salt <= before.unexplained.salt
    }
  }

  // A pond needs a level until its own opening or level, and never again.
  claim every id: PondId {
    is_read = event is :opening(_) | :level(_) and event.pond_ids().has(id)
    @stock(id).needs_level == ((old self).stock(id).needs_level and not is_read)
  }

  // A sample of a crusted pond leaves no trace in the books, except in when it needs a sample.
  claim if event is :sample(found) and (old self).tally(found.pond_id).is_crusted() {
    identical(self, Books { ..old self, ponds: @ponds })
      and @ponds.size == (old @ponds).size
      and every id, pond in @ponds {
        (old @ponds).get(id) is some(before)
          and pond.stock.agrees_with(before.stock)
          and pond.daily_evaporation == before.daily_evaporation
      }
  }

  match event {
    :opening(held) => {
      added = account(edit @ponds, held.pond_id).stock.open(held.volume_kl, held.salinity_mg_l)
      @opening = @opening.plus(added)
    }
    :inflow(flow) => {
      parcel = Parcel { water: flow.volume_kl, salt: salt_in(flow.volume_kl, flow.salinity_mg_l) }
      pour_in(edit @ponds, flow.pond_id, parcel)
      @wells = @wells.plus(parcel.load())
    }
    :rain(fall) => {
      pour_in(edit @ponds, fall.pond_id, Parcel { water: fall.volume_kl })
      @rain += fall.volume_kl
    }
    :daily_evaporation(rate) =>
      account(edit @ponds, rate.pond_id).daily_evaporation = rate.volume_kl
    :transfer(pumped) => @transfer(pumped)
    :treatment(run) => @treat(run)
    :release(pumped) => @release(pumped)
    :haul(dug) => @haul(dug)
    :level(found) => account(edit @ponds, found.pond_id).stock.gauge(found.volume_kl)
    :sample(found) => account(edit @ponds, found.pond_id).stock.correct_salt(found.salinity_mg_l)
  }
}

// Repeating a sample or a level, with nothing in between, finds no further loss or gain.
pub fn repeat_finds_nothing(take books: Books, reading: Event, id: PondId) -> Bool {
  require reading is :sample(_) | :level(_)
  claim result

  books.apply(reading)
  found = books.stock(id).unexplained
  books.apply(reading)
  books.stock(id).unexplained == found
}

// Ten thousand gigalitres and a billion tonnes. Within these, one more event can't overflow.
const most = Load { water: 10_000_000_000, salt: 1_000_000_000_000 }

// Since the books balance, no amount in them is more than what came in plus what's unexplained.
pub fn Books.check_range(self) {
  var size = @opening.plus(@wells).plus(Load { water: @rain })
  for _, pond in @ponds {
    size.water += pond.stock.unexplained.water.abs()
    size.salt += pond.stock.unexplained.salt.abs()
  }

  if size.water > most.water or size.salt > most.salt {
    fail error.new(422, "That's more than the books can count.", code: "too_large")
  }
}
