// Runs the pumps an hour at a time, as early and as fast as is safe, until each has moved its
// quota.
import ./forecast { Forecast, Well }
import ./mixing { Mixing }
import ./pumps { Pump }
import ./site { PondId }
import ./trial { Trial }
import ./units { Kilolitres, Salinity, Volume, Water }

// One pump at a steady rate. `pump` is its place in the list of pumps.
pub data Run {
  pump: Int,
  start_hour: Int,
  end_hour: Int,
  kl_per_hour: Volume,
  peak_salinity: Salinity,
}

pub type Schedule {
  pub readonly trial: Trial,
  pub readonly left: List<Water>,  // Of each pump's quota.
  pub readonly runs: List<Run> = [],
  mixing: Mixing,
  latest_runs: Map<Int, Int> = Map(),  // For each pump, a place in `runs`.
}

pub fn Schedule.new(
  take trial: Trial,
  pumps: [Pump],
  take quotas: List<Water>,
  forecast: Forecast,
) -> Schedule {
  var schedule = Schedule { mixing: Mixing(trial), trial, left: quotas }
  for hour in 0..forecast.hours { schedule.run_hour(pumps, forecast.wells, hour) }
  schedule
}

pub fn Run.volume(self) -> Kilolitres { @kl_per_hour * (@end_hour - @start_hour) }

pub fn Schedule.is_finished(self) -> Bool { @left.all(left => left == 0) }

// Less spill is better, and then less pumping.
pub fn Schedule.cost(self) -> (Kilolitres, Kilolitres) {
  (@trial.spill(), @runs.sum(run => run.volume()))
}

// A pond only releases if it stays within the limit all through the hour, so the other flows are
// settled first.
fn Schedule.run_hour(edit self, pumps: [Pump], wells: [Well], hour: Int) {
  @mixing.begin_hour(@trial)
  @trial.evaporate_for_an_hour()
  for well in wells {
    @trial.flow_for_an_hour(well)
    @mixing.add_well(well)
  }

  releasing = @releasing_ponds(pumps)
  var moved = pumps.map(_ => Volume(0))
  for at, pump in pumps {
    if @left[at] == 0 { continue }
    if pump.limit() is not none {
      @mixing.add_release(pump.from, min(@left[at], pump.kl_per_hour))
    } else if not pump.would_spoil(@mixing.peak(pump.from), releasing) {
      moved[at] = @trial.pump(pump, @left[at])
      @mixing.add_pump(pump, moved[at])
    }
  }

  @mixing.find_peaks(@trial)
  for at, pump in pumps {
    peak_salinity = @mixing.peak(pump.from)
    if pump.limit() is some(limit) and peak_salinity <= limit {
      moved[at] = @trial.pump(pump, @left[at])
    }

    kl_per_hour = moved[at]
    if kl_per_hour == 0 { continue }
    @left[at] -= kl_per_hour
    @add_run(Run { pump: at, start_hour: hour, end_hour: hour + 1, kl_per_hour, peak_salinity })
  }

  @mixing.end_hour(@trial)
}

// The ponds that have water to release, each with its strictest limit. Saltier water waits for
// them.
fn Schedule.releasing_ponds(self, pumps: [Pump]) -> Map<PondId, Salinity> {
  var limits = Map<PondId, Salinity>()
  for at, pump in pumps {
    limit = pump.limit() else continue
    has_water = @trial.books.stock(pump.from).water > 0
    if @left[at] > 0 and has_water and @mixing.peak(pump.from) <= limit {
      limits[pump.from] = min(limits.get(pump.from) else limit, limit)
    }
  }

  limits
}

fn Schedule.add_run(edit self, run: Run) {
  if @latest_runs.get(run.pump) is some(at) {
    edit latest = @runs[at]
    if latest.end_hour == run.start_hour and latest.kl_per_hour == run.kl_per_hour {
      latest.end_hour = run.end_hour
      latest.peak_salinity = max(latest.peak_salinity, run.peak_salinity)
      return
    }
  }

  @latest_runs[run.pump] = @runs.size
  @runs.push(run)
}
