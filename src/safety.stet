// What it means for a plan to be safe. Only claims use this, and it shares no code with the
// planner.
//
// A plan is followed from the books an hour at a time. The ponds lose what's above their brims and
// evaporate, the wells flow, and then each pump has its turn, in order.
import ./books { Books, litres_between }
import ./forecast { Well }
import ./pumps { Pump }
import ./site { PondId }
import ./tally { Flow, Tally }
import ./units { Kilolitres, Volume, saturation }

// `room` is in litres, and is what's left once all of the wells' water and the rain are in.
pub spec data Standing { tally: Tally, room: Int }

pub spec fn Standing.filled(self, flow: Flow) -> Standing {
  Standing { tally: @tally.filled(flow), room: @room - flow.litres }
}

// Pond `id`, after a pump has moved this much out of `source`.
pub spec fn Standing.after(self, id: PondId, pump: Pump, litres: Int, source: Tally) -> Standing {
  if litres == 0 { return self }
  flow = source.outflow(litres)
  drawn = if id == pump.from {
    Standing { tally: @tally.drawn(litres), room: @room + litres }
  } else {
    self
  }

  match pump.route {
    :pond(_, to) => drawn.filled(flow.only_if(id == to))
    :outlet(_, _, _) => drawn
    :plant(_, plant) => {
      clean_litres = litres * plant.recovery_percent.units / 10_000
      clean = flow.clean(clean_litres, plant.rejection_percent.units)
      drawn
        .filled(clean.only_if(id == plant.clean_pond_id))
        .filled(flow.brine(clean).only_if(id == plant.brine_pond_id))
    }
  }
}

// A pump moves no more than it can or than there is. It sends an outlet nothing above its limit,
// and water of unknown salinity only if the outlet takes anything.
pub spec fn may_draw(pump: Pump, litres: Int, source: Tally) -> Bool {
  if litres == 0 { return true }
  0 < litres <= min(pump.kl_per_hour.units, source.litres)
    and if pump.route is :outlet(_, _, limit) and limit < saturation {
      source.mg <= limit * source.litres and not source.needs_sample
    }
}

pub spec fn leads_to(pump: Pump, id: PondId) -> Bool {
  match pump.route {
    :pond(_, to) => id == to
    :outlet(_, _, _) => false
    :plant(_, plant) => id == plant.clean_pond_id or id == plant.brine_pond_id
  }
}

// A pump doesn't run if it leads to a pond that nobody has gauged, or to one that's leaking.
pub spec fn may_deliver(pump: Pump, litres: Int, books: Books, leaking: Set<PondId>) -> Bool {
  litres == 0 or every id: PondId {
    if leads_to(pump, id) { not books.tally(id).needs_level and not leaking.has(id) }
  }
}

// What the wells bring a pond in an hour.
pub spec fn from_wells(wells: [Well], id: PondId) -> Flow {
  Flow {
    litres: wells.sum(well => if well.pond_id == id { well.kl_per_hour.units } else { 0 }),
    mg: wells.sum(well => if well.pond_id == id {
      well.kl_per_hour.units * well.salinity_mg_l
    } else {
      0
    }),
  }
}

// The field as a plan begins.
pub spec data Start {
  books: Books,
  brims: Map<PondId, Volume>,
  rooms: Map<PondId, Kilolitres>,
  leaking: Set<PondId>,
  pumps: [Pump],
  wells: [Well],
}

pub spec fn Start.time(self, hour: Int) -> Moment {
  if hour <= 0 { @books.at } else { @time(hour - 1) + 1h }
}

// Water above the brim runs off with its salt. It can't be pumped, and dilutes nothing.
pub spec fn Start.overflowed(self, pond: Tally, id: PondId) -> Tally {
  if @brims.get(id) is some(brim) { pond.drawn(pond.litres - brim.units) } else { pond }
}

// A pond of that field, after one more hour's overflow, evaporation and wells. `hour` counts
// from 0.
pub spec fn Start.weathered(self, pond: Standing, id: PondId, hour: Int) -> Standing {
  (from, to) = (@time(hour).seconds(), @time(hour + 1).seconds())
  dried =
    @overflowed(pond.tally, id).evaporated(litres_between(@books.daily_evaporation(id), from, to))
  Standing { ..pond, tally: dried.filled(from_wells(@wells, id)) }
}

// A pond after whole hours of pumping. Each hour lists the litres that each pump moved.
pub spec fn Start.after(self, hours: [[Int]], id: PondId) -> Standing {
  decreases (hours.size, 0)

  last = hours.last()
    else return Standing { tally: @books.tally(id), room: @rooms.get(id)?.units else 0 }

  @during(hours[..hours.size - 1], last, id)
}

// A pond in the hour that follows those, once the first few pumps have had their turns.
pub spec fn Start.during(self, hours: [[Int]], turns: [Int], id: PondId) -> Standing {
  decreases (hours.size, 1 + turns.size)

  litres = turns.last() else return @weathered(@after(hours, id), id, hours.size)
  earlier = turns[..turns.size - 1]
  pump = @pumps.get(earlier.size) else return @during(hours, earlier, id)
  @during(hours, earlier, id).after(id, pump, litres, @during(hours, earlier, pump.from).tally)
}

// The next pump may move this much, and any pond whose room that takes is left with enough.
pub spec fn Start.allows_turn(self, hours: [[Int]], turns: [Int], litres: Int) -> Bool {
  pump = @pumps.get(turns.size) else return false
  may_draw(pump, litres, @during(hours, turns, pump.from).tally)
    and may_deliver(pump, litres, @books, @leaking)
    and every id: PondId {
      @during(hours, turns + [litres], id).room >= min(@during(hours, turns, id).room, 0)
    }
}

pub spec fn Start.allows_hour(self, hours: [[Int]], turns: [Int]) -> Bool {
  every at, litres in turns { @allows_turn(hours, turns[..at], litres) }
}

pub spec fn Start.allows(self, hours: [[Int]]) -> Bool {
  every hour, turns in hours { @allows_hour(hours[..hour], turns) }
}

// The litres that a pond is below its brim after these hours, before any rain, if none evaporates
// or runs off. One that the books have as overfull starts at its brim.
pub spec fn Start.freeboard(self, hours: [[Int]], id: PondId) -> Int {
  first = @after([], id)
  pumped_out = @after(hours, id).room - first.room
  max((@brims.get(id)?.units else 0) - first.tally.litres, 0)
    + pumped_out
    - hours.size * from_wells(@wells, id).litres
}

// What runs over a pond's brim in these hours. Flows are steady, so it's fullest as an hour ends.
pub spec fn Start.overflow(self, hours: [[Int]], id: PondId) -> Int {
  claim result >= 0

  if hours.size == 0 { return 0 }
  max(@overflow(hours[..hours.size - 1], id), -@freeboard(hours, id))
}

// A pond's room once the rain has fallen, or minus all that it spills, then or earlier. What has
// run off leaves that much more space for the rain.
pub spec fn Start.outlook(self, hours: [[Int]], id: PondId) -> Int {
  (room, early) = (@after(hours, id).room, @overflow(hours, id))
  if early == 0 { room } else { -early - max(-room - early, 0) }
}

// How far a schedule has got.
pub spec data Past { start: Start, hours: [[Int]] }

// At the end of each hour, a pond has room, or else no less than it had as the hour began. Steady
// pumps that run side by side keep it between the two.
pub proof fn no_hour_overfills(start: Start, hours: [[Int]], turns: [Int], id: PondId) {
  require start.allows_hour(hours, turns)
  claim start.during(hours, turns, id).room >= min(start.after(hours, id).room, 0)

  if turns.size > 0 { no_hour_overfills(start, hours, turns[..turns.size - 1], id) }
}

proof fn no_pond_is_overfilled(start: Start, hours: [[Int]], id: PondId) {
  require start.allows(hours)
  claim start.after(hours, id).room >= min(start.after([], id).room, 0)

  if hours.last() is some(turns) {
    no_pond_is_overfilled(start, hours[..hours.size - 1], id)
    no_hour_overfills(start, hours[..hours.size - 1], turns, id)
  }
}

// If the room at the start allows for the wells, nothing spills early that wouldn't have later.
pub proof fn no_pond_spills_more(start: Start, hours: [[Int]], id: PondId) {
  require start.allows(hours)
  require start.after([], id).room
    <= start.freeboard([], id) - hours.size * from_wells(start.wells, id).litres
  claim start.outlook(hours, id) >= min(start.after([], id).room, 0)

  no_pond_is_overfilled(start, hours, id)
  if hours.size > 0 { no_pond_spills_more(start, hours[..hours.size - 1], id) }
}
