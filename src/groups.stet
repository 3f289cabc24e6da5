// Splits a field into groups of ponds that can be planned apart. The search for a plan has only so
// many tries, so a group mustn't share them with another, or spend them on a pump that can't run.
import graph { UnionFind }
import ./forecast { Forecast }
import ./pumps { Pump }
import ./site { PondId }
import ./trial { Trial }
import ./units { Salinity, saturation }

// A field of its own. `places` has each pump's place in the whole field's list.
pub data Group { start: Trial, pumps: List<Pump>, places: List<Int>, forecast: Forecast }

// Leaves out any group that has no pump, or has room already.
pub fn of_field(start: Trial, pumps: [Pump], forecast: Forecast) -> List<Group> {
  working = working_pumps(start, pumps, forecast)
  labels = label_ponds(start.pond_ids(), working.map(at => pumps[at]))
  var groups = List<Group>()
  for label, places in working.group_by(at => labels[pumps[at].from]) {
    ids = Set.of(start.pond_ids().filter(id => labels[id] == label))
    if ids.all(id => start.room(id) >= 0) { continue }
    groups.push(Group {
      start: start.only(ids),
      pumps: places.map(at => pumps[at]),
      places,
      forecast: Forecast { ..forecast, wells: forecast.wells.filter(well => ids.has(well.pond_id)) },
    })
  }

  groups
}

// Ponds that the pumps join, however indirectly, get the same label.
fn label_ponds(ids: [PondId], pumps: [Pump]) -> Map<PondId, Int> {
  numbers = Map.of(List.filled_by(ids.size, at => at), at => (ids[at], at))
  var joined = UnionFind()
  for pump in pumps {
    for sent in pump.deliveries() { _ = joined.union(numbers[pump.from], numbers[sent.pond_id]) }
  }

  Map.of(ids, id => (id, Int(joined.find(numbers[id]))))
}

// The places of those that some plan might run.
fn working_pumps(start: Trial, pumps: [Pump], forecast: Forecast) -> List<Int> {
  open = List.filled_by(pumps.size, at => at)
    .filter(at => pumps[at].kl_per_hour > 0 and not start.leads_to_closed(pumps[at]))
  least = freshest(start, open.map(at => pumps[at]), forecast)
  open.filter(at => least[pumps[at].from] <= (pumps[at].limit() else saturation))
}

// No pond's water can get fresher than this, whatever the pumps do.
fn freshest(start: Trial, pumps: [Pump], forecast: Forecast) -> Map<PondId, Salinity> {
  var least = Map.of(start.pond_ids(), id => {
    (id, Salinity(if start.books.stock(id).water == 0 { saturation } else { start.salinity(id) }))
  })

  for well in forecast.wells {
    if well.kl_per_hour > 0 and not stays_saturated(start, well.pond_id) {
      least[well.pond_id] = min(least[well.pond_id], well.salinity_mg_l)
    }
  }

  var has_fallen = true
  while has_fallen {
    has_fallen = false
    for pump in pumps {
      if start.books.stock(pump.from).needs_sample { continue }
      for sent in pump.deliveries() {
        // Plants can treat the same water again and again.
        arriving = if sent.concentration < 1.0 { 0 } else { least[pump.from] }
        if arriving < least[sent.pond_id] and not stays_saturated(start, sent.pond_id) {
          least[sent.pond_id] = arriving
          has_fallen = true
        }
      }
    }
  }

  least
}

// A plan takes no samples, and a sampled crust's pond needs one once it's diluted.
fn stays_saturated(start: Trial, id: PondId) -> Bool {
  stock = start.books.stock(id)
  stock.needs_sample or stock.has_crust_sample
}
