// Shares out a group's pumping by a linear program, which knows nothing of timing, and of salt only
// what it's told.
import ./groups { Group }
import ./irrigation { Limits }
import ./pumps { Pump }
import ./schedule { Schedule }
import ./simplex { Limit }
import ./site { PondId }
import ./units { Kilolitres, Salinity, Water, saturation }

// These are for a kilolitre. Saving it from spilling outweighs keeping salty water out of any
// number of ponds. After those, it's best to save the saltiest water, and to pump no more than is
// needed.
const gain_for_saving = 100.0
const cost_of_salty = 0.02
const gain_for_brine = 0.01
const cost_of_pumping = 0.000_001

// What the program is told about salt.
pub type Caution {
  salinities: Map<PondId, Salinity>,  // Of what's pumped out of each pond.
  limits: Limits,
  weights: Map<PondId, F64>,  // How much it matters that water above a pond's limit goes there.
}

// Keeps salty water out of the ponds that could release now, since it would stop them.
pub fn Caution.for_releases(group: Group) -> Caution {
  limits = group.fit_for_release()
  Caution {
    salinities: Map.of(group.start.pond_ids(), id => (id, group.start.salinity(id))),
    limits,
    weights: Map.of(limits.keys(), id => (id, 1.0)),
  }
}

// Keeps it out of irrigation ponds, and most of all out of those that hold the most. `idle` runs no
// pump, so it shows what the wells and evaporation make of each pond.
pub fn Caution.for_irrigation(group: Group, idle: Schedule) -> Caution {
  (start, ids) = (group.start, group.start.pond_ids())
  all_kl = F64(ids.sum(id => start.books.stock(id).water) + 1)
  Caution {
    salinities: Map.of(ids, id => (id, Salinity(max(start.salinity(id), idle.trial.salinity(id))))),
    limits: group.limits,
    weights: Map.of(ids, id => (id, 2.0 + 8.0 * F64(start.books.stock(id).water) / all_kl)),
  }
}

fn Caution.cost(self, pump: Pump) -> F64 {
  salty = pump.deliveries().filter(sent => sent.excess(@salinities[pump.from], @limits) > 0.0)
  max(cost_of_salty * salty.sum(sent => @weights[sent.pond_id]), cost_of_pumping)
}

// The variables are what each pump moves, and then how much each overfull pond is relieved of.
pub fn share_out(
  group: Group,
  ceilings: [Water],
  spare: Kilolitres,
  caution: Caution,
) -> List<Water> {
  (start, pumps, forecast) = (group.start, group.pumps, group.forecast)
  overfull = start.pond_ids().filter(id => start.room(id) < spare)
  gains = pumps.map(pump => -caution.cost(pump)) + overfull.map(
    id => gain_for_saving + gain_for_brine * F64(start.salinity(id)) / F64(saturation)
  )

  var limits = List<Limit>()
  for at, ceiling in ceilings { limits.push(at_most(gains.size, at, ceiling)) }
  for at, id in overfull {
    available = start.books.stock(id).water + forecast.from_wells(id)
    limits.push(at_most(gains.size, pumps.size + at, min(spare - start.room(id), available)))
  }

  for id in start.pond_ids() {
    limits.push(Limit {
      weights: pumps.map(pump => pump.net_inflow(id))
        + overfull.map(other => if other == id { 1.0 } else { 0.0 }),
      most: F64(max(start.room(id) - spare, 0)),
    })
  }

  simplex.maximize(gains, limits)[..pumps.size].map(kl => {
    Water(Kilolitres.from_float(kl, :half_even) else panic("it's within its ceiling"))
  })
}

fn at_most(variable_count: Int, variable: Int, most: Kilolitres) -> Limit {
  var weights = List.filled(variable_count, 0.0)
  weights[variable] = 1.0
  Limit { weights, most: F64(most) }
}
