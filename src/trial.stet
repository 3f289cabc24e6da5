// A copy of the books on which pumping is tried. A plan is made only of what `Trial.pump` allowed,
// so the rules of safety are here, and the planner is free to guess.
import ./books { Books, Release, Transfer, Treatment }
import ./forecast { Forecast, Well }
import ./pumps { Pump }
import ./safety { Past, Standing, Start }
import ./site { OutletId, PondId, Recovery, Site }
import ./units { Kilolitres, Salinity, Volume, Water, saturation }

pub type Trial {
  pub readonly books: Books,
  pub readonly brims: Map<PondId, Volume>,
  pub readonly leaking: Set<PondId>,
  rooms: Map<PondId, Kilolitres>,  // As `Forecast.room` has it. Only pumping changes it.
}

pub fn Trial.new(
  take books: Books,
  site: Site,
  forecast: Forecast,
  take leaking: Set<PondId>,
) -> Trial {
  claim identical(result.leaking, leaking)

  // It starts from the books, except that a pond that needs a level needs a sample too.
  claim result.books.is_only_pumped_from(books)
  claim every id: PondId {
    booked = books.tally(id)
    result.books.tally(id) == if site.ponds.has(id) { booked.doubted_if_ungauged() } else { booked }
  }

  claim every id, pond in site.ponds {
    forecast.leaves(result.room(id), id, pond, books.stock(id).water)
      and result.brims.get(id) == pond.storage.value.last()?.volume_kl
  }

  // So a pond's room is no more than what the wells will leave of its space.
  claim every id, _ in site.ponds {
    result.brims.get(id) is some(brim)
      and result.room(id).units
        <= brim.units
          - books.tally(id).litres
          - forecast.hours * safety.from_wells(forecast.wells, id).litres
  }

  var brims = Map<PondId, Volume>(), rooms = Map<PondId, Kilolitres>()
  for id, pond in site.ponds {
    invariant every done, each in site.ponds {
      if not _rest.has(done) {
        brims.get(done) == each.capacity()
          and rooms.get(done) is some(room)
          and forecast.leaves(room, done, each, books.stock(done).water)
      }
    }

    brims[id] = pond.capacity()
    rooms[id] = forecast.room(id, pond, books.stock(id).water)
  }

  books.doubt_ungauged(site.ponds.keys())
  Trial { books, brims, leaking, rooms }
}

pub spec fn Trial.start(self, pumps: [Pump], wells: [Well]) -> Start {
  Start { books: @books, brims: @brims, rooms: @rooms, leaking: @leaking, pumps, wells }
}

pub spec fn Trial.standing(self, id: PondId) -> Standing {
  Standing { tally: @books.tally(id), room: @room(id).units }
}

// It stands just as the field would after these hours of pumping.
pub spec fn Trial.has_followed(self, start: Start, hours: [[Int]]) -> Bool {
  identical(@brims, start.brims)
    and identical(@leaking, start.leaking)
    and @books.at == start.time(hours.size)
    and every id: PondId {
      @standing(id) == start.after(hours, id)
        and @books.daily_evaporation(id) == start.books.daily_evaporation(id)
        and @books.tally(id).needs_level == start.books.tally(id).needs_level
    }
}

// The same, partway through the next hour.
pub spec fn Trial.is_following(self, start: Start, hours: [[Int]], turns: [Int]) -> Bool {
  identical(@brims, start.brims)
    and identical(@leaking, start.leaking)
    and @books.at == start.time(hours.size + 1)
    and every id: PondId {
      @standing(id) == start.during(hours, turns, id)
        and @books.daily_evaporation(id) == start.books.daily_evaporation(id)
        and @books.tally(id).needs_level == start.books.tally(id).needs_level
    }
}

pub fn Trial.only(self, ids: Set<PondId>) -> Trial {
  var brims = copy @brims, rooms = copy @rooms
  brims.retain((id, _) => ids.has(id))
  rooms.retain((id, _) => ids.has(id))
  Trial { books: @books.only(ids), brims, leaking: @leaking, rooms }
}

pub fn Trial.pond_ids(self) -> List<PondId> { @rooms.keys() }

// Counts the ponds from 0.
pub fn Trial.pond_numbers(self) -> Map<PondId, Int> {
  var numbers = Map<PondId, Int>()
  for id, _ in @rooms { numbers[id] = numbers.size }
  numbers
}

// A pond that isn't on the site has no room.
pub fn Trial.room(self, id: PondId) -> Kilolitres { @rooms.get(id) else 0 }

// The saltiest that a pond's water may be. The first water into a dry pond with salt on its floor
// would be saturated.
pub fn Trial.salinity(self, id: PondId) -> Salinity {
  stock = @books.stock(id)
  if stock.needs_sample { return saturation }
  stock.salinity() else if stock.salt > 0 { saturation } else { 0 }
}

// Whether it's a release whose pond is above the limit. A dry pond may be fit once it's filled.
pub fn Trial.is_too_salty(self, pump: Pump) -> Bool {
  limit = pump.limit() else return false
  @books.stock(pump.from).water > 0 and @salinity(pump.from) > limit
}

// What pumps may take. They leave two hours' evaporation, so that they neither run dry nor draw a
// pond's last drops, which are brine.
pub fn Trial.spare(self, id: PondId) -> Water {
  kept = Kilolitres.units(@books.daily_evaporation(id).units.ceil_div(12))
  max(@books.stock(id).water - kept, 0)
}

// Where a trial's overflow goes. No outlet of a site has this id.
pub const spillway = OutletId(-1)

// An hour passes, in which the ponds overflow and evaporate, and the wells flow.
pub fn Trial.begin_hour(edit self, wells: [Well], past: ProofOnly<Past>) {
  proved require @has_followed(past.start, past.hours) and past.start.wells == wells
  claim @is_following(past.start, past.hours, [])

  spec full = @books
  for pond_id, brim in @brims {
    invariant @books.is_only_pumped_from(full)
    invariant every id: PondId {
      @books.tally(id)
        == if _rest.has(id) { full.tally(id) } else { past.start.overflowed(full.tally(id), id) }
    }

    @books.overflow(pond_id, brim, spillway)
  }

  @books.advance(@books.at + 1h)
  spec dried = @books
  for at, well in wells {
    invariant every id: PondId {
      @books.tally(id) == dried.tally(id).filled(safety.from_wells(wells[..at], id))
        and @books.daily_evaporation(id) == dried.daily_evaporation(id)
    }

    @books.apply(:inflow(well.inflow(1)))
  }
}

// The most feed whose `share` fits in `room`.
fn feed_to_fill(room: Kilolitres, share: Recovery) -> Kilolitres {
  Kilolitres.units(room.units * 10_000 / share.units)
}

// Nothing is pumped into a pond that's leaking, or into one that nobody has gauged, which may be
// full whatever room the books give it.
fn Trial.is_closed(self, id: PondId) -> Bool { @books.stock(id).needs_level or @leaking.has(id) }

pub fn Trial.leads_to_closed(self, pump: Pump) -> Bool {
  match pump.route {
    :pond(_, to) => @is_closed(to)
    :outlet(_, _, _) => false
    :plant(_, plant) => @is_closed(plant.clean_pond_id) or @is_closed(plant.brine_pond_id)
  }
}

// How much of `wanted` the pump's destination could take. It may be negative.
pub fn Trial.accepted(self, pump: Pump, wanted: Water) -> Kilolitres {
  if @leads_to_closed(pump) { return 0 }
  most: Kilolitres = match pump.route {
    :pond(_, to) => @room(to)
    :outlet(_, _, limit) => if @salinity(pump.from) <= limit { wanted } else { 0 }
    :plant(_, plant) => min(
      feed_to_fill(@room(plant.clean_pond_id), plant.recovery_percent),
      feed_to_fill(@room(plant.brine_pond_id), 100 - plant.recovery_percent),
    )
  }

  min(most, wanted)
}

fn Trial.safe_volume(self, pump: Pump, wanted: Water) -> Volume {
  accepted = @accepted(pump, wanted)
  if accepted <= 0 { 0 } else { min(min(accepted, pump.kl_per_hour), @spare(pump.from)) }
}

// `amount` if the two are the same pond, and otherwise nothing.
spec fn litres_at(id: PondId, pond_id: PondId, amount: Kilolitres) -> Int {
  if id == pond_id { amount.units } else { 0 }
}

fn Trial.add_room(edit self, pond_id: PondId, change: Kilolitres) {
  claim identical(@books, old @books)
  claim every id: PondId {
    @room(id).units == (old self).room(id).units + litres_at(id, pond_id, change)
  }

  @rooms[pond_id] = @room(pond_id) + change
}

fn Trial.treat(edit self, run: Treatment) {
  require run.feed_kl <= @books.stock(run.feed_pond_id).water
  claim @books.is_only_pumped_from(old @books)
  claim every id: PondId { @books.tally(id) == (old @books).after_treatment(run, id) }
  claim every id: PondId {
    @books.stock(id).water + @room(id) == (old @books).stock(id).water + (old self).room(id)
  }

  claim every id: PondId {
    @room(id).units
      == (old self).room(id).units
        + litres_at(id, run.feed_pond_id, run.feed_kl)
        - litres_at(id, run.clean_pond_id, run.clean_kl)
        - litres_at(id, run.brine_pond_id, run.feed_kl - run.clean_kl)
  }

  @books.treat(run)
  @add_room(run.feed_pond_id, run.feed_kl)
  @add_room(run.clean_pond_id, -run.clean_kl)
  @add_room(run.brine_pond_id, run.clean_kl - run.feed_kl)
}

// Runs a pump for an hour, and returns as much of `wanted` as it could safely move.
pub fn Trial.pump(edit self, pump: Pump, wanted: Water) -> Volume {
  claim result <= wanted and result <= pump.kl_per_hour
  claim result <= (old @books).stock(pump.from).water
  claim safety.may_draw(pump, result.units, (old @books).tally(pump.from))
  claim safety.may_deliver(pump, result.units, old @books, @leaking)
  claim @books.is_only_pumped_from(old @books)
  claim every id: PondId {
    @standing(id)
      == (old self).standing(id).after(id, pump, result.units, (old @books).tally(pump.from))
  }

  // Every litre that a pond gains comes out of its room, and one that gains any still has room.
  claim every id: PondId {
    @books.stock(id).water + @room(id) == (old @books).stock(id).water + (old self).room(id)
  }

  claim every id: PondId {
    if @books.stock(id).water > (old @books).stock(id).water { @room(id) >= 0 }
  }

  // What reaches an outlet is within its limit.
  claim if pump.route is :outlet(_, id, limit) {
    @books.sent_to(id).water == (old @books).sent_to(id).water + result
      and @books.sent_to(id).salt.units
        <= (old @books).sent_to(id).salt.units + result.units * limit
  }

  // Water of unknown salinity only goes to an outlet that takes anything.
  claim if pump.limit() is some(limit) and limit < saturation and result > 0 {
    not (old @books).stock(pump.from).needs_sample
  }

  volume_kl = @safe_volume(pump, wanted)
  if volume_kl == 0 { return 0 }

  pond_id = pump.from
  match pump.route {
    :pond(_, to_pond_id) => {
      @books.transfer(Transfer { pond_id, to_pond_id, volume_kl })
      @add_room(pond_id, volume_kl)
      @add_room(to_pond_id, -volume_kl)
    }
    :outlet(_, outlet_id, _) => {
      @books.release(Release { pond_id, outlet_id, volume_kl })
      @add_room(pond_id, volume_kl)
    }
    :plant(_, plant) => @treat(Treatment.at_plant(plant, volume_kl, plant.clean_water(volume_kl)))
  }

  volume_kl
}
