// Chooses how much each pump should move. A linear program shares out the work, but knows nothing
// of timing and little of salt. So its quotas are tried on a schedule, and it's asked again with
// lower ceilings for the pumps that fell behind, and with what the schedule showed of the salt. The
// best schedule wins, in each group of ponds.
import ./forecast { Forecast }
import ./groups { Group }
import ./irrigation { Harm }
import ./pumps { Pump }
import ./schedule { Schedule, Wait }
import ./shares { Caution }
import ./site { PondId }
import ./trial { Trial }
import ./units { Kilolitres, Water }

// `keeps_ponds_fit` shuts the pumps that would stop a release, and the releases that can't start
// yet. `spare` is extra room to aim for, since a plant's split is rounded to the litre every hour.
table Approach       | keeps_ponds_fit: Bool | spare: Kilolitres | wait: Wait {
  careful            | true                  | 0                 | :until_released
  careful_with_spare | true                  | 1                 | :until_released
  any_pump           | false                 | 0                 | :until_released
  any_with_spare     | false                 | 1                 | :until_released
  blending           | false                 | 1                 | :not_at_all
  taking_turns       | false                 | 1                 | :until_last_chance
}

const tries_per_approach = 4

pub fn plan(start: Trial, pumps: [Pump], forecast: Forecast) -> Schedule {
  claim result.is_safe(start.start(pumps, forecast.wells), forecast.hours)

  var quotas = pumps.map(_ => Water(0)), waits = pumps.map(_ => Wait.until_released)
  for group in groups.of_field(start, pumps, forecast) {
    best = search(copy group)
    for at, place in group.places {
      quotas[place] = best.quotas[at]
      waits[place] = best.wait
    }
  }

  Schedule(start, pumps, quotas, waits, forecast)
}

// Quotas that have been tried on a group.
data Attempt {
  quotas: List<Water>,
  wait: Wait,
  schedule: Schedule,
  spoiled: List<PondId>,
  cost: Cost,
}

// Less is better, and each field only breaks the ties of those before it.
data Cost {
  spill: Kilolitres,
  harm: Harm,
  salty_litres: Int,  // All that goes to irrigation ponds, if any is spoiled.
  pumped: Kilolitres,
  blended_litres: Int,
}

Cost is Ordered

fn attempt(group: Group, take quotas: List<Water>, wait: Wait) -> Attempt {
  schedule = if quotas.all(quota => quota == 0) {
    copy group.idle
  } else {
    waits = List.filled(quotas.size, wait)
    Schedule(copy group.start, group.pumps, copy quotas, waits, group.forecast)
  }

  salting = irrigation.salting(schedule, group.pumps, group.irrigation_limits)
  cost = Cost {
    spill: schedule.spills.total(),
    harm: irrigation.harm(group.start, salting.spoiled),
    salty_litres: if salting.spoiled.is_empty() { 0 } else { salting.litres },
    pumped: schedule.runs.sum(run => run.volume()),
    blended_litres: salting.blended_litres,
  }

  Attempt { quotas, wait, schedule, spoiled: salting.spoiled, cost }
}

type Search {
  group: Group,
  best: Attempt,
  approach: Approach = :careful,  // The one that found `best`.
  effort: Int = Int.max_value(),  // What's left of it.
}

// Effort stands in for time, so that a search ends at the same place on any machine. An hour of a
// schedule takes 1, whatever the group's size, so a field takes about as long however it's divided.
// A linear program takes 1 for every two ponds. Each also takes this much to set up, so that a
// small group with a short forecast doesn't get thousands of tries.
const effort_to_set_up = 8

// This is half of what the search for the least spill may take on the largest field.
const effort_against_spoiling = 5_000

// It looks for the least spill, and then for a way to spill no more that spoils or pumps less.
fn search(take group: Group) -> Attempt {
  idle = attempt(group, group.pumps.map(_ => Water(0)), :until_released)
  var found = Search { group, best: idle }
  _ = found.explore(Caution.for_releases(found.group), goal: 0)
  if found.best.cost.salty_litres + found.best.cost.blended_litres > 0 { found.spoil_less() }
  found.pump_less()
  found.best
}

// Keeping all salty water out of a pond may have taken more pumping than blending it harmlessly.
fn Search.pump_less(edit self) {
  ceilings = first_ceilings(@group, :any_pump)
  caution = Caution.only_for(@group, @best.spoiled)
  quotas = shares.share_out(@group, ceilings, @approach.spare, caution)
  if quotas.sum() >= @best.cost.pumped { return }
  tried = attempt(@group, quotas, @approach.wait)
  if tried.cost < @best.cost { @best = tried }
}

// It tries to keep every irrigation pond, and failing that it chooses which to spoil.
fn Search.spoil_less(edit self) {
  @effort = effort_against_spoiling
  var all_kept = Caution.for_irrigation(@group)
  for id in @group.start.pond_ids() {
    if @group.irrigation_limits.has(id) { all_kept.keep(@group, id) }
  }

  _ = @explore(all_kept, goal: @best.cost.spill)
  @branch(Caution.for_irrigation(@group), given_up: [])
}

// A branch and bound over the plans that spoil all of `given_up`, and no pond that `caution` keeps.
// A better one than the first that it finds keeps the fullest pond which that spoils, or gives that
// pond up and keeps the next, and so on. Or it gives them all up, and sends them less.
// allow(may-not-terminate): `explore` uses up some effort, and finds nothing once it's spent.
fn Search.branch(edit self, take caution: Caution, take given_up: List<PondId>) {
  if @best.spoiled.is_empty() { return }
  found = @explore(copy caution, goal: @best.cost.spill) else return
  caution.learn(@group.pumps, found.schedule, found.spoiled)
  undecided = found.spoiled.filter(id => not given_up.has(id))
  for id in undecided.sorted_by(id => -@group.start.books.stock(id).water) {
    var keeping = copy caution
    keeping.keep(@group, id)
    @branch(keeping, copy given_up)

    caution.give_up(id)
    given_up.push(id)
    if irrigation.harm(@group.start, given_up) > @best.cost.harm { return }
  }

  if not undecided.is_empty() { @branch(caution, given_up) }
}

// Tries each approach, beginning with the best so far, until one spills no more than `goal` and
// spoils no pond that has to be kept.
fn Search.explore(edit self, take caution: Caution, goal: Kilolitres) -> Attempt? {
  for approach in Approach.all.sorted_by(each => each != @approach) {
    var ceilings = first_ceilings(@group, approach), found: Attempt? = none
    for tries in 0..tries_per_approach {
      tried = @try_once(ceilings, approach, caution) else {
        // Every pump was open, so no other approach can do better.
        if tries == 0 and not approach.keeps_ponds_fit { return none }
        break
      }

      if tried.spoiled.any(id => caution.keeps(id)) {
        caution.learn(@group.pumps, tried.schedule, tried.spoiled)
        continue
      }

      if tried.cost.spill <= goal { found = copy tried }
      if tried.schedule.is_finished() { break }
      lower_ceilings(edit ceilings, @group.pumps, tried)
    }

    if found is not none { return found }
  }

  none
}

// Returns none if the effort is spent, or if the quotas would clearly spill more than the best.
fn Search.try_once(edit self, ceilings: [Water], approach: Approach, caution: Caution) -> Attempt? {
  if @effort <= 0 { return none }
  pond_count = @group.start.brims.size
  @effort -= effort_to_set_up + pond_count / 2
  quotas = shares.share_out(@group, ceilings, approach.spare, caution)

  // Aiming for spare room may have cost a kilolitre in each pond.
  if shares.least_spill(@group, quotas) > F64(@best.cost.spill) + F64(pond_count) { return none }

  @effort -= effort_to_set_up + @group.forecast.hours
  tried = attempt(@group, quotas, approach.wait)
  if tried.cost < @best.cost {
    @best = copy tried
    @approach = approach
  }

  tried
}

fn first_ceilings(group: Group, approach: Approach) -> List<Water> {
  (start, fit_ponds) = (group.start, group.fit_for_release())
  group.pumps.map(pump => {
    is_shut = approach.keeps_ponds_fit
      and (start.is_too_salty(pump)
        or pump.delivers_above_limit(start.salinity(pump.from), fit_ponds))
    Water(if is_shut { 0 } else { pump.kl_per_hour * group.forecast.hours })
  })
}

// A release that's held back holds up the pumps that feed it, so releases are blamed first.
fn lower_ceilings(edit ceilings: List<Water>, pumps: [Pump], tried: Attempt) {
  (quotas, left) = (tried.quotas, tried.schedule.left)
  behind = List.filled_by(pumps.size, at => at).filter(at => left[at] > 0)
  releases = behind.filter(at => pumps[at].limit() is not none)
  for at in if releases.is_empty() { behind } else { releases } {
    ceilings[at] = quotas[at] - left[at]
  }

  // The pond's other releases would be held back too, and there may be more of them than tries.
  held_back = Set.of(releases.map(at => pumps[at].from))
  for at, pump in pumps {
    if pump.limit() is not none and held_back.has(pump.from) {
      ceilings[at] = min(ceilings[at], pump.kl_per_hour * tried.schedule.fit_hours[at])
    }
  }
}
