// Chooses how much each pump should move. A linear program shares out the work, but knows nothing
// of salt or timing. So its quotas are tried on a schedule, and it's asked again with lower
// ceilings for the pumps that fell behind. The best schedule wins, in each group of ponds.
import ./forecast { Forecast }
import ./groups { Group }
import ./pumps { Pump }
import ./schedule { Schedule, Wait }
import ./simplex { Limit }
import ./site { PondId }
import ./trial { Trial }
import ./units { Kilolitres, Salinity, Water, saturation }

// Salty water only goes into a pond that's fit for release if that's needed to stop a spill.
// `spare` is extra room to aim for, since a plant's split is rounded to the litre every hour.
table Approach       | keeps_ponds_fit: Bool | spare: Kilolitres | wait: Wait {
  careful            | true                  | 0                 | :until_released
  careful_with_spare | true                  | 1                 | :until_released
  any_pump           | false                 | 0                 | :until_released
  any_with_spare     | false                 | 1                 | :until_released
  blending           | false                 | 1                 | :not_at_all
  taking_turns       | false                 | 1                 | :until_last_chance
}

const tries_per_approach = 4

pub fn plan(start: Trial, pumps: [Pump], forecast: Forecast) -> Schedule {
  claim result.is_safe(start.start(pumps, forecast.wells), forecast.hours)

  var quotas = pumps.map(_ => Water(0)), waits = pumps.map(_ => Wait.until_released)
  for group in groups.of_field(start, pumps, forecast) {
    best = search(group)
    for at, place in group.places {
      quotas[place] = best.quotas[at]
      waits[place] = best.wait
    }
  }

  Schedule(start, pumps, quotas, waits, forecast)
}

// Quotas that have been tried on a group.
data Attempt { quotas: List<Water>, wait: Wait, schedule: Schedule }

fn attempt(group: Group, take quotas: List<Water>, wait: Wait) -> Attempt {
  waits = List.filled(quotas.size, wait)
  schedule = Schedule(copy group.start, group.pumps, copy quotas, waits, group.forecast)
  Attempt { quotas, wait, schedule }
}

fn search(group: Group) -> Attempt {
  (start, pumps, forecast) = (group.start, group.pumps, group.forecast)
  var best = attempt(group, pumps.map(_ => Water(0)), :until_released)
  for approach in Approach.all {
    var ceilings = first_ceilings(start, pumps, forecast, approach)
    for _ in 0..tries_per_approach {
      if best.schedule.spills.total() == 0 and best.schedule.is_finished() { return best }
      quotas = share_out(start, pumps, ceilings, forecast, approach.spare)
      tried = attempt(group, quotas, approach.wait)
      if tried.schedule.cost() < best.schedule.cost() { best = copy tried }
      if tried.schedule.is_finished() { break }
      lower_ceilings(edit ceilings, pumps, tried)
    }

    if best.schedule.spills.total() == 0 { break }
  }

  best
}

// The ponds whose water could be released, each with its strictest limit.
fn fit_for_release(start: Trial, pumps: [Pump]) -> Map<PondId, Salinity> {
  var limits = Map<PondId, Salinity>()
  for pump in pumps {
    if pump.limit() is some(limit) and not start.is_too_salty(pump) {
      limits[pump.from] = min(limits.get(pump.from) else limit, limit)
    }
  }

  limits
}

fn first_ceilings(
  start: Trial,
  pumps: [Pump],
  forecast: Forecast,
  approach: Approach,
) -> List<Water> {
  fit_ponds = fit_for_release(start, pumps)
  var ceilings = List<Water>()
  for pump in pumps {
    is_shut = approach.keeps_ponds_fit
      and (start.is_too_salty(pump) or pump.would_spoil(start.salinity(pump.from), fit_ponds))
    ceilings.push(if is_shut { 0 } else { pump.kl_per_hour * forecast.hours })
  }

  ceilings
}

// A release that's held back holds up the pumps that feed it, so releases are blamed first.
fn lower_ceilings(edit ceilings: List<Water>, pumps: [Pump], tried: Attempt) {
  (quotas, left) = (tried.quotas, tried.schedule.left)
  behind = List.filled_by(pumps.size, at => at).filter(at => left[at] > 0)
  releases = behind.filter(at => pumps[at].limit() is not none)
  for at in if releases.is_empty() { behind } else { releases } {
    ceilings[at] = quotas[at] - left[at]
  }

  // The pond's other releases would be held back too, and there may be more of them than tries.
  held_back = Set.of(releases.map(at => pumps[at].from))
  for at, pump in pumps {
    if pump.limit() is not none and held_back.has(pump.from) {
      ceilings[at] = min(ceilings[at], pump.kl_per_hour * tried.schedule.fit_hours[at])
    }
  }
}

// Saving a kilolitre from spilling gains 1. These are small enough to be tie-breakers: keep ponds
// fit for release, save the saltiest water first, and pump no more than is needed.
const cost_of_spoiling = 0.02
const gain_for_brine = 0.01
const cost_of_pumping = 0.000_001

// The variables are what each pump moves, and then how much each overfull pond is relieved of.
fn share_out(
  start: Trial,
  pumps: [Pump],
  ceilings: [Water],
  forecast: Forecast,
  spare: Kilolitres,
) -> List<Water> {
  overfull = start.pond_ids().filter(id => start.room(id) < spare)
  fit_ponds = fit_for_release(start, pumps)
  spoiling = pumps.map(pump => pump.would_spoil(start.salinity(pump.from), fit_ponds))
  gains = spoiling.map(spoils => if spoils { -cost_of_spoiling } else { -cost_of_pumping })
    + overfull.map(id => 1.0 + gain_for_brine * F64(start.salinity(id)) / F64(saturation))

  var limits = List<Limit>()
  for at, ceiling in ceilings { limits.push(at_most(gains.size, at, ceiling)) }
  for at, id in overfull {
    available = start.books.stock(id).water + forecast.from_wells(id)
    limits.push(at_most(gains.size, pumps.size + at, min(spare - start.room(id), available)))
  }

  for id in start.pond_ids() {
    limits.push(Limit {
      weights: pumps.map(pump => pump.net_inflow(id))
        + overfull.map(other => if other == id { 1.0 } else { 0.0 }),
      most: F64(max(start.room(id) - spare, 0)),
    })
  }

  simplex.maximize(gains, limits)[..pumps.size].map(kl => {
    Water(Kilolitres.from_float(kl, :half_even) else panic("it's within its ceiling"))
  })
}

fn at_most(variable_count: Int, variable: Int, most: Kilolitres) -> Limit {
  var weights = List.filled(variable_count, 0.0)
  weights[variable] = 1.0
  Limit { weights, most: F64(most) }
}
