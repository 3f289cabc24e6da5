// Splits a field into groups of ponds that can be planned apart. The search for a plan has only so
// many tries, so a group mustn't share them with another, or spend them on a pump that can't run.
import graph { UnionFind }
import ./forecast { Forecast }
import ./irrigation
import ./pumps { Pump, release_limits }
import ./schedule { Schedule, Wait }
import ./site { PondId }
import ./trial { Trial }
import ./units { Salinity, Water, saturation }

// A field of its own. `places` has each pump's place in the whole field's list.
pub data Group {
  start: Trial,
  pumps: List<Pump>,
  places: List<Int>,
  forecast: Forecast,
  irrigation_limits: irrigation.Limits,
  idle: Schedule,  // It runs no pump, so it shows what the wells and evaporation make of each pond.
}

// The saltiest that a pond gets if nothing is pumped.
pub fn Group.salinity(self, id: PondId) -> Salinity {
  max(@start.salinity(id), @idle.trial.salinity(id))
}

// The ponds whose water is fit to release as the plan starts, each with its strictest limit.
pub fn Group.fit_for_release(self) -> Map<PondId, Salinity> {
  release_limits(@pumps, (_, pump, _) => not @start.is_too_salty(pump))
}

// Leaves out any group that has no pump, or has room already.
pub fn of_field(start: Trial, pumps: [Pump], forecast: Forecast) -> List<Group> {
  working = working_pumps(start, pumps, forecast)
  labels = label_ponds(start, working.map(at => pumps[at]))
  irrigation_limits = irrigation.limits(start, pumps)
  var groups = List<Group>()
  for label, places in working.group_by(at => labels[pumps[at].from]) {
    ids = Set.of(start.pond_ids().filter(id => labels[id] == label))
    if ids.all(id => start.room(id) >= 0) { continue }
    (part, own_pumps) = (start.only(ids), places.map(at => pumps[at]))
    own = Forecast { ..forecast, wells: forecast.wells.filter(well => ids.has(well.pond_id)) }
    (quotas, waits) = (places.map(_ => Water(0)), places.map(_ => Wait.until_released))
    idle = Schedule(part, own_pumps, quotas, waits, own)
    groups.push(Group {
      start: part,
      pumps: own_pumps,
      places,
      forecast: own,
      irrigation_limits,
      idle,
    })
  }

  groups
}

// Ponds that the pumps join, however indirectly, get the same label.
fn label_ponds(start: Trial, pumps: [Pump]) -> Map<PondId, Int> {
  numbers = start.pond_numbers()
  var joined = UnionFind()
  for pump in pumps {
    for sent in pump.deliveries() { _ = joined.union(numbers[pump.from], numbers[sent.pond_id]) }
  }

  Map.of(start.pond_ids(), id => (id, Int(joined.find(numbers[id]))))
}

// The places of those that some plan might run.
fn working_pumps(start: Trial, pumps: [Pump], forecast: Forecast) -> List<Int> {
  open = List
    .filled_by(pumps.size, at => at)
    .filter(at => pumps[at].kl_per_hour > 0 and not start.leads_to_closed(pumps[at]))
  least = freshest(start, open.map(at => pumps[at]), forecast)
  open.filter(at => least[pumps[at].from] <= (pumps[at].limit() else saturation))
}

// No pond's water can get fresher than this, whatever the pumps do.
fn freshest(start: Trial, pumps: [Pump], forecast: Forecast) -> Map<PondId, Salinity> {
  var least = Map.of(start.pond_ids(), id => {
    (id, Salinity(if start.books.stock(id).water == 0 { saturation } else { start.salinity(id) }))
  })

  floors = Map.of(start.pond_ids(), id => (id, once_flushed(start, pumps, forecast, id)))
  for well in forecast.wells.filter(well => well.kl_per_hour > 0) {
    least[well.pond_id] = min(least[well.pond_id], max(well.salinity_mg_l, floors[well.pond_id]))
  }

  var has_fallen = true
  while has_fallen {
    has_fallen = false
    for pump in pumps {
      if start.books.stock(pump.from).needs_sample { continue }
      for sent in pump.deliveries() {
        // Plants can treat the same water again and again.
        arriving = if sent.concentration < 1.0 { 0 } else { least[pump.from] }
        reached = max(arriving, floors[sent.pond_id])
        if reached < least[sent.pond_id] {
          least[sent.pond_id] = reached
          has_fallen = true
        }
      }
    }
  }

  least
}

// A pond's salinity if it were drawn down, and then flushed with pure water as fast as it can fill.
fn once_flushed(start: Trial, pumps: [Pump], forecast: Forecast, id: PondId) -> Salinity {
  // A plan takes no samples, and a sampled crust's pond needs one once it's diluted.
  stock = start.books.stock(id)
  if stock.needs_sample or stock.has_crust_sample { return saturation }

  outgoing = pumps.filter(pump => pump.from == id)
  drawn = outgoing.filter(pump => not start.is_too_salty(pump)).sum(pump => pump.kl_per_hour)
  kept = min(stock.water, start.brims[id]) - drawn * forecast.hours
  if kept <= 0 { return 0 }

  pumped_in = pumps.sum(pump => F64(pump.kl_per_hour) * max(pump.net_inflow(id), 0.0))
  flushing = pumped_in * F64(forecast.hours) + F64(forecast.from_wells(id))
  diluted = F64(start.salinity(id)) * (-flushing / F64(kept)).exp()
  flushed = diluted.floor().to_int(0, saturation) else panic("it's no saltier than it was")

  // If that lets a release start, the pond can be drawn down further.
  can_start = outgoing.any(pump => start.is_too_salty(pump) and (pump.limit() else 0) >= flushed)
  if can_start { 0 } else { flushed }
}
