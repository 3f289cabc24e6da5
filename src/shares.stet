// Shares out a group's pumping by a linear program, which knows nothing of timing, and of salt only
// what it's told.
import ./groups { Group }
import ./pumps { Pump }
import ./schedule { Schedule }
import ./simplex { Limit }
import ./site { PondId }
import ./units { Kilolitres, Salinity, Water, saturation }

// These are for a kilolitre. Saving it from spilling outweighs keeping salty water out of any
// number of ponds. After those, it's best to save the saltiest water, and to pump no more than is
// needed.
const gain_for_saving = 100.0
const cost_of_salty = 0.02
const gain_for_brine = 0.01
const cost_of_pumping = 0.000_001

// Salty water is best sent to a pond that's spoiled anyway, then to one that may be, and only then
// blended into one that's kept. A pond that may be spoiled weighs more the more water it holds.
const given_up_weight = 1.0
const empty_weight = 2.0
const blending_weight = 12.0

// Blending weighs 1 for this many mg/L above the pond's limit, where that comes to more. Saturated
// brine then weighs 2,000 and costs 40, so it's still better blended than spilled.
const mg_l_per_weight = 200.0

// What the program is told about salt.
pub type Caution {
  salinities: Map<PondId, Salinity>,  // Of what's pumped out of each pond.

  // The ponds that salty water is kept out of, each with the salinity above which it's salty.
  salty_above: Map<PondId, Salinity>,
  weights: Map<PondId, F64>,  // How much it matters that salty water goes there.

  // For each pond that mustn't be spoiled, the grams of salt beyond its limit that it may be sent.
  allowances: Map<PondId, F64> = Map(),
}

// Keeps salty water out of the ponds that could release now, since it would stop them.
pub fn Caution.for_releases(group: Group) -> Caution {
  fit_ponds = group.fit_for_release()
  Caution {
    salinities: Map.of(group.start.pond_ids(), id => (id, group.start.salinity(id))),
    salty_above: fit_ponds,
    weights: Map.of(fit_ponds.keys(), id => (id, 1.0)),
  }
}

// Keeps it out of irrigation ponds, and most of all out of those that hold the most.
pub fn Caution.for_irrigation(group: Group) -> Caution {
  (start, ids) = (group.start, group.start.pond_ids())
  all_kl = F64(ids.sum(id => start.books.stock(id).water) + 1)
  Caution {
    salinities: Map.of(ids, id => (id, group.salinity(id))),
    salty_above: group.irrigation_limits,
    weights: Map.of(ids, id => {
      share = F64(start.books.stock(id).water) / all_kl
      (id, empty_weight + share * (blending_weight - empty_weight))
    }),
  }
}

// Keeps it out of just these irrigation ponds.
pub fn Caution.only_for(group: Group, ids: [PondId]) -> Caution {
  Caution {
    ..Caution.for_irrigation(group),
    salty_above: Map.of(ids, id => (id, group.irrigation_limits[id])),
  }
}

// The pond may only be blended, so it forgets how salty a schedule that spoiled it made it.
pub fn Caution.keep(edit self, group: Group, id: PondId) {
  @salinities[id] = group.salinity(id)
  @allowances[id] = max(@headroom(id, group.idle), 0.0)
}

pub fn Caution.give_up(edit self, id: PondId) { @weights[id] = given_up_weight }

pub fn Caution.keeps(self, id: PondId) -> Bool { @allowances.has(id) }

// The grams of salt that would bring the pond to its limit, as the schedule leaves it.
fn Caution.headroom(self, id: PondId, schedule: Schedule) -> F64 {
  stock = schedule.trial.books.stock(id)
  F64(stock.water) * F64(@salty_above[id]) - 1_000.0 * F64(stock.salt)
}

// The grams beyond the pond's limit that it gets with each kilolitre that the pump moves.
fn Caution.excess(self, pump: Pump, id: PondId) -> F64 {
  sent = pump.deliveries().filter(each => each.pond_id == id)
  sent.sum(each => each.share * each.excess(@salinities[pump.from], @salty_above))
}

// Takes in how salty the schedule found the ponds to get, and how far it overshot any that's kept.
pub fn Caution.learn(edit self, pumps: [Pump], schedule: Schedule, spoiled: [PondId]) {
  peaks = schedule.trial.pond_ids().map(id => (id, schedule.trial.salinity(id)))
    + schedule.runs.map(run => (pumps[run.pump].from, run.peak_salinity))
  for (id, peak) in peaks {
    if not @keeps(id) { @salinities[id] = max(@salinities[id], peak) }
  }

  for id in spoiled.filter(id => @keeps(id)) {
    sent = schedule.runs.sum(run => F64(run.volume()) * @excess(pumps[run.pump], id))
    headroom = @headroom(id, schedule)

    // It aims 1 mg/L lower. If it was within its limit, it was sent water that needs a sample.
    lowered = sent + headroom - F64(schedule.trial.books.stock(id).water)
    @allowances[id] = if headroom >= 0.0 { 0.0 } else { lowered.clamp(0.0, @allowances[id]) }
  }
}

fn Caution.cost(self, pump: Pump) -> F64 {
  salty = pump.deliveries().filter(sent => sent.excess(@salinities[pump.from], @salty_above) > 0.0)
  max(cost_of_salty * salty.sum(sent => @weight(pump, sent.pond_id)), cost_of_pumping)
}

// A pond that's kept is best blended with whatever brings it the least salt.
fn Caution.weight(self, pump: Pump, id: PondId) -> F64 {
  if @keeps(id) { max(blending_weight, @excess(pump, id) / mg_l_per_weight) } else { @weights[id] }
}

// The variables are what each pump moves, and then how much each overfull pond is relieved of.
pub fn share_out(
  group: Group,
  ceilings: [Water],
  spare: Kilolitres,
  caution: Caution,
) -> List<Water> {
  (start, pumps, forecast) = (group.start, group.pumps, group.forecast)
  overfull = start.pond_ids().filter(id => start.room(id) < spare)
  gains = pumps.map(pump => -caution.cost(pump)) + overfull.map(
    id => gain_for_saving + gain_for_brine * F64(group.salinity(id)) / F64(saturation)
  )

  var limits = List<Limit>()
  for at, ceiling in ceilings { limits.push(at_most(gains.size, at, ceiling)) }
  for at, id in overfull {
    available = start.books.stock(id).water + forecast.from_wells(id)
    limits.push(at_most(gains.size, pumps.size + at, min(spare - start.room(id), available)))
  }

  for id in start.pond_ids() {
    limits.push(Limit {
      weights: pumps.map(pump => pump.net_inflow(id))
        + overfull.map(other => if other == id { 1.0 } else { 0.0 }),
      most: F64(max(start.room(id) - spare, 0)),
    })
  }

  for id, grams in caution.allowances {
    // In tonnes, so that its weights are no larger than the others.
    weights = pumps.map(pump => caution.excess(pump, id) / 1e6) + overfull.map(_ => 0.0)
    limits.push(Limit { weights, most: grams / 1e6 })
  }

  simplex.maximize(gains, limits)[..pumps.size].map(kl => {
    Water(Kilolitres.from_float(kl, :half_even) else panic("it's within its ceiling"))
  })
}

// What the group spills if every pump moves its quota in good time.
pub fn least_spill(group: Group, quotas: [Water]) -> F64 {
  var rooms = Map.of(group.start.pond_ids(), id => (id, F64(group.start.room(id))))
  for at, pump in group.pumps {
    rooms[pump.from] += F64(quotas[at])
    for sent in pump.deliveries() { rooms[sent.pond_id] -= F64(quotas[at]) * sent.share }
  }

  rooms.values().sum(room => max(-room, 0.0))
}

fn at_most(variable_count: Int, variable: Int, most: Kilolitres) -> Limit {
  var weights = List.filled(variable_count, 0.0)
  weights[variable] = 1.0
  Limit { weights, most: F64(most) }
}
