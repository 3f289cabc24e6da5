// Chooses how much each pump should move. A linear program shares out the work, but knows nothing
// of salt or timing. So its quotas are tried on a schedule, and it's asked again with lower
// ceilings for the pumps that fell behind. The best schedule wins, in each group of ponds.
import ./forecast { Forecast }
import ./groups { Group }
import ./irrigation
import ./pumps { Pump }
import ./schedule { Schedule, Wait }
import ./shares { Caution }
import ./site { PondId }
import ./trial { Trial }
import ./units { Kilolitres, Salinity, Water }

// Salty water only goes into a pond that's fit for release if that's needed to stop a spill.
// `spare` is extra room to aim for, since a plant's split is rounded to the litre every hour.
table Approach       | keeps_ponds_fit: Bool | spare: Kilolitres | wait: Wait {
  careful            | true                  | 0                 | :until_released
  careful_with_spare | true                  | 1                 | :until_released
  any_pump           | false                 | 0                 | :until_released
  any_with_spare     | false                 | 1                 | :until_released
  blending           | false                 | 1                 | :not_at_all
  taking_turns       | false                 | 1                 | :until_last_chance
}

const tries_per_approach = 4

pub fn plan(start: Trial, pumps: [Pump], forecast: Forecast) -> Schedule {
  claim result.is_safe(start.start(pumps, forecast.wells), forecast.hours)

  var quotas = pumps.map(_ => Water(0)), waits = pumps.map(_ => Wait.until_released)
  for group in groups.of_field(start, pumps, forecast) {
    best = search(copy group)
    for at, place in group.places {
      quotas[place] = best.quotas[at]
      waits[place] = best.wait
    }
  }

  Schedule(start, pumps, quotas, waits, forecast)
}

// Quotas that have been tried on a group.
data Attempt { quotas: List<Water>, wait: Wait, schedule: Schedule, cost: Cost }

// Less is better, and each field only breaks the ties of those before it.
data Cost {
  spill: Kilolitres,
  harm: (Kilolitres, Int),
  salty_litres: Int,  // Pumped into the ponds that are spoiled.
  pumped: Kilolitres,
}

Cost is Ordered

fn attempt(group: Group, take quotas: List<Water>, wait: Wait) -> Attempt {
  waits = List.filled(quotas.size, wait)
  schedule = Schedule(copy group.start, group.pumps, copy quotas, waits, group.forecast)
  spoiled = irrigation.spoiled(schedule, group.pumps, group.limits)
  cost = Cost {
    spill: schedule.spills.total(),
    harm: irrigation.harm(group.start, spoiled.keys()),
    salty_litres: (1_000.0 * spoiled.values().sum()).round().to_int() else panic("it's in range"),
    pumped: schedule.runs.sum(run => run.volume()),
  }

  Attempt { quotas, wait, schedule, cost }
}

type Search { group: Group, best: Attempt, approach: Approach = :careful }

// It looks for the least spill, and then for a way to spill no more that spoils less.
fn search(take group: Group) -> Attempt {
  idle = attempt(group, group.pumps.map(_ => Water(0)), :until_released)
  var found = Search { group, best: copy idle }
  found.explore(Caution.for_releases(found.group), goal: 0)
  if found.best.cost.harm.1 > 0 {
    found.explore(Caution.for_irrigation(found.group, idle.schedule), goal: found.best.cost.spill)
  }

  found.best
}

// Tries each approach, beginning with the best so far, until one spills no more than `goal`.
fn Search.explore(edit self, caution: Caution, goal: Kilolitres) {
  for approach in Approach.all.sorted_by(each => each != @approach) {
    var ceilings = first_ceilings(@group, approach), is_reached = false
    for _ in 0..tries_per_approach {
      quotas = shares.share_out(@group, ceilings, approach.spare, caution)
      tried = attempt(@group, quotas, approach.wait)
      if tried.cost < @best.cost {
        @best = copy tried
        @approach = approach
      }

      if tried.cost.spill <= goal { is_reached = true }
      if tried.schedule.is_finished() { break }
      lower_ceilings(edit ceilings, @group.pumps, tried)
    }

    if is_reached { return }
  }
}

fn first_ceilings(group: Group, approach: Approach) -> List<Water> {
  (start, fit_ponds) = (group.start, group.fit_for_release())
  group.pumps.map(pump => {
    is_shut = approach.keeps_ponds_fit
      and (start.is_too_salty(pump) or pump.would_spoil(start.salinity(pump.from), fit_ponds))
    Water(if is_shut { 0 } else { pump.kl_per_hour * group.forecast.hours })
  })
}

// A release that's held back holds up the pumps that feed it, so releases are blamed first.
fn lower_ceilings(edit ceilings: List<Water>, pumps: [Pump], tried: Attempt) {
  (quotas, left) = (tried.quotas, tried.schedule.left)
  behind = List.filled_by(pumps.size, at => at).filter(at => left[at] > 0)
  releases = behind.filter(at => pumps[at].limit() is not none)
  for at in if releases.is_empty() { behind } else { releases } {
    ceilings[at] = quotas[at] - left[at]
  }

  // The pond's other releases would be held back too, and there may be more of them than tries.
  held_back = Set.of(releases.map(at => pumps[at].from))
  for at, pump in pumps {
    if pump.limit() is not none and held_back.has(pump.from) {
      ceilings[at] = min(ceilings[at], pump.kl_per_hour * tried.schedule.fit_hours[at])
    }
  }
}
