// Runs the pumps an hour at a time, as early and as fast as is safe, until each has moved its
// quota.
import ./forecast { Forecast, Well }
import ./mixing { Mixing }
import ./pumps { Pump, release_limits }
import ./safety { Past, Start }
import ./site { PondId }
import ./spills { Spills }
import ./trial { Trial }
import ./units { Kilolitres, Salinity, Volume, Water }

// One pump at a steady rate. `pump` is its place in the list of pumps.
pub data Run {
  pump: Int,
  start_hour: Int,
  end_hour: Int,
  kl_per_hour: Volume,
  peak_salinity: Salinity,
}

pub spec fn Run.litres_in(self, hour: Int) -> Int {
  if @start_hour <= hour < @end_hour { @kl_per_hour.units } else { 0 }
}

// What the runs have a pump move in an hour.
pub spec fn litres_pumped(runs: [Run], pump: Int, hour: Int) -> Int {
  runs.sum(run => if run.pump == pump { run.litres_in(hour) } else { 0 })
}

// The runs, as what each pump moves in each hour.
pub spec fn timetable(runs: [Run], pump_count: Int, hours: Int) -> [[Int]] {
  range_list(0, hours)
    .map(hour => range_list(0, pump_count).map(at => litres_pumped(runs, at, hour)))
}

// It's of one of the pumps, it's over before the rain, and its salinity is within any limit.
pub spec fn Run.fits(self, pumps: [Pump], hours: Int) -> Bool {
  0 <= @start_hour < @end_hour <= hours
    and pumps.get(@pump) is some(pump)
    and if pump.limit() is some(limit) { @peak_salinity <= limit }
}

// How long water that's above a pond's limit waits, while that pond has water to release.
pub type Wait =
  | until_released
  | until_last_chance  // Until it would move less in all by starting an hour later.
  | not_at_all         // It's blended in, and the release stops if that reaches the limit.

pub type Schedule {
  pub readonly trial: Trial,
  pub readonly spills: Spills,
  pub readonly left: List<Water>,  // Of each pump's quota.
  pub readonly runs: List<Run> = [],
  pub readonly fit_hours: List<Int>,  // For each release, those in which it had fit water to take.
  waits: List<Wait>,                  // For each pump.
  mixing: Mixing,
  latest_runs: Map<Int, Int> = Map(),  // For each pump, a place in `runs`.
}
  claim every pump, at in @latest_runs { 0 <= at < @runs.size and @runs[at].pump == pump }

// Its runs are safe from that start, and its trial and its spills are as they leave the field.
pub spec fn Schedule.is_safe(self, start: Start, hours: Int) -> Bool {
  pumped = timetable(@runs, start.pumps.size, hours)
  @runs.all(run => run.fits(start.pumps, hours))
    and start.allows(pumped)
    and @trial.has_followed(start, pumped)
    and @spills.has_followed(start, pumped)
}

pub fn Schedule.new(
  take trial: Trial,
  pumps: [Pump],
  take quotas: List<Water>,
  take waits: List<Wait>,
  forecast: Forecast,
) -> Schedule {
  spec start = (old trial).start(pumps, forecast.wells)
  claim result.is_safe(start, forecast.hours)

  spills = Spills(trial, forecast, proof_only(start))
  var schedule = Schedule {
    mixing: Mixing(trial),
    trial,
    spills,
    fit_hours: quotas.map(_ => 0),
    left: quotas,
    waits,
  }

  spec var hours: [[Int]] = []
  for hour in 0..forecast.hours {
    invariant hours.size == hour
      and start.allows(hours)
      and schedule.trial.has_followed(start, hours)
      and schedule.spills.has_followed(start, hours)
    invariant every earlier, turns in hours {
      turns.size == pumps.size
        and every at, litres in turns { litres == litres_pumped(schedule.runs, at, earlier) }
    }

    later_hours = forecast.hours - hour - 1
    moved = schedule.run_hour(pumps, forecast.wells, later_hours, proof_only(Past { start, hours }))
    schedule.add_hour(pumps, moved, hour)
    spec hours = hours + [in_litres(moved)]
    schedule.spills.end_hour(schedule.trial, proof_only(Past { start, hours }))
  }

  prove hours == timetable(schedule.runs, pumps.size, forecast.hours)
  schedule
}

pub fn Run.volume(self) -> Kilolitres { @kl_per_hour * (@end_hour - @start_hour) }

pub fn Schedule.is_finished(self) -> Bool { @left.all(left => left == 0) }

spec fn in_litres(moved: [Volume]) -> [Int] { moved.map(volume => volume.units) }

// Gives the next pump its turn.
fn take_turn(
  edit trial: Trial,
  edit moved: List<Volume>,
  pump: Pump,
  wanted: Water,
  past: ProofOnly<Past>,
) {
  proved require past.start.pumps.get(moved.size) is some(next) and next == pump
  proved require trial.is_following(past.start, past.hours, in_litres(moved))
  proved require past.start.allows_hour(past.hours, in_litres(moved))
  claim trial.is_following(past.start, past.hours, in_litres(moved))
  claim past.start.allows_hour(past.hours, in_litres(moved))
  claim moved.size == (old moved).size + 1 and (old moved).is_prefix_of(moved)
  claim moved[moved.size - 1] <= wanted

  moved.push(if wanted == 0 { 0 } else { trial.pump(pump, wanted) })
}

// Returns what each pump moved. A pond only releases if it stays within the limit all through the
// hour, so the other flows are settled first.
fn Schedule.run_hour(
  edit self,
  pumps: [Pump],
  wells: [Well],
  later_hours: Int,
  past: ProofOnly<Past>,
) -> List<Volume> {
  proved require past.start.pumps == pumps and past.start.wells == wells
  proved require @trial.has_followed(past.start, past.hours)
  claim result.size == pumps.size and @runs == old @runs and identical(@spills, old @spills)
  claim past.start.allows_hour(past.hours, in_litres(result))
  claim @trial.is_following(past.start, past.hours, in_litres(result))
  claim every at, pump in pumps {
    if result[at] > 0 and pump.limit() is some(limit) { @mixing.peak(pump.from) <= limit }
  }

  @mixing.begin_hour(@trial)
  @trial.begin_hour(wells, past)
  for well in wells { @mixing.add_well(well) }

  releasing = @releasing_ponds(pumps)
  first_release = pumps.find_where(pump => pump.limit() is not none) else pumps.size
  var moved = List<Volume>()
  for at, pump in pumps[..first_release] {
    invariant moved.size == at and past.start.allows_hour(past.hours, in_litres(moved))

    is_idle = @left[at] == 0
      or (pump.delivers_above_limit(@mixing.peak(pump.from), releasing)
        and @keeps_waiting(pump, at, later_hours))
    take_turn(edit @trial, edit moved, pump, if is_idle { 0 } else { @left[at] }, past)
    @mixing.add_pump(pump, moved[at])
  }

  for at in first_release..pumps.size {
    @mixing.add_release(pumps[at].from, min(@left[at], pumps[at].kl_per_hour))
  }

  @mixing.find_peaks(@trial)
  for at in first_release..pumps.size {
    invariant moved.size == at and past.start.allows_hour(past.hours, in_litres(moved))
    invariant every done, pump in pumps[..at] {
      if moved[done] > 0 and pump.limit() is some(limit) { @mixing.peak(pump.from) <= limit }
    }

    pump = pumps[at]
    limit = pump.limit() else panic("releases come last")
    is_fit = @mixing.meets(pump.from, limit)
    if is_fit and @trial.spare(pump.from) > 0 { @fit_hours[at] += 1 }
    take_turn(edit @trial, edit moved, pump, if is_fit { @left[at] } else { 0 }, past)
  }

  moved
}

fn Schedule.keeps_waiting(self, pump: Pump, at: Int, later_hours: Int) -> Bool {
  match @waits[at] {
    :until_released => true
    :until_last_chance => @trial.accepted(pump, @left[at]) <= pump.kl_per_hour * later_hours
    :not_at_all => false
  }
}

fn Schedule.add_hour(edit self, pumps: [Pump], moved: [Volume], hour: Int) {
  require moved.size == pumps.size and hour >= 0
  proved require @runs.all(run => run.fits(pumps, hour))
  proved require every at, pump in pumps {
    if moved[at] > 0 and pump.limit() is some(limit) { @mixing.peak(pump.from) <= limit }
  }

  claim identical(@trial, old @trial) and identical(@spills, old @spills)
  claim @runs.all(run => run.fits(pumps, hour + 1))
  claim every at, volume in moved { litres_pumped(@runs, at, hour) == volume.units }
  claim every at in 0..pumps.size {
    every earlier in 0..hour {
      litres_pumped(@runs, at, earlier) == litres_pumped(old @runs, at, earlier)
    }
  }

  for at, kl_per_hour in moved {
    invariant every pump in 0..pumps.size {
      litres_pumped(@runs, pump, hour) == (if pump < at { moved[pump].units } else { 0 })
        and every earlier in 0..hour {
          litres_pumped(@runs, pump, earlier) == litres_pumped(old @runs, pump, earlier)
        }
    }

    if kl_per_hour == 0 { continue }
    @left[at] -= kl_per_hour
    peak_salinity = @mixing.peak(pumps[at].from)
    @add_run(
      Run { pump: at, start_hour: hour, end_hour: hour + 1, kl_per_hour, peak_salinity },
      proof_only(pumps),
    )
  }

  @mixing.end_hour(@trial)
}

// The ponds that still have fit water to release, each with its strictest limit.
fn Schedule.releasing_ponds(self, pumps: [Pump]) -> Map<PondId, Salinity> {
  release_limits(pumps, (at, pump, limit) => {
    @left[at] > 0 and @trial.books.stock(pump.from).water > 0 and @mixing.peak(pump.from) <= limit
  })
}

fn Schedule.add_run(edit self, run: Run, pumps: ProofOnly<[Pump]>) {
  proved require run.fits(pumps, run.end_hour) and @runs.all(each => each.fits(pumps, run.end_hour))
  claim identical(self, Schedule { ..old self, runs: @runs, latest_runs: @latest_runs })
  claim @runs.all(each => each.fits(pumps, run.end_hour))
  claim every pump: Int, hour: Int {
    litres_pumped(@runs, pump, hour)
      == litres_pumped(old @runs, pump, hour)
        + if pump == run.pump { run.litres_in(hour) } else { 0 }
  }

  if @latest_runs.get(run.pump) is some(at) {
    edit latest = @runs[at]
    if latest.end_hour == run.start_hour and latest.kl_per_hour == run.kl_per_hour {
      latest.end_hour = run.end_hour
      latest.peak_salinity = max(latest.peak_salinity, run.peak_salinity)
      return
    }
  }

  @latest_runs[run.pump] = @runs.size
  @runs.push(run)
}
