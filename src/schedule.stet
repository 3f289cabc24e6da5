// Runs the pumps an hour at a time, as early and as fast as is safe, until each has moved its
// quota.
import ./forecast { Forecast, Well }
import ./pumps { Pump }
import ./site { PondId }
import ./trial { Trial }
import ./units { Kilolitres, Salinity, Volume, Water }

// One pump at a steady rate. `pump` is its place in the list of pumps.
pub data Run {
  pump: Int,
  start_hour: Int,
  end_hour: Int,
  kl_per_hour: Volume,
  peak_salinity: Salinity,
}

pub type Schedule {
  pub readonly trial: Trial,
  pub readonly left: List<Water>,  // Of each pump's quota.
  pub readonly runs: List<Run> = [],
  latest_runs: Map<Int, Int> = Map(),  // For each pump, a place in `runs`.
}

pub fn Schedule.new(
  take trial: Trial,
  pumps: [Pump],
  take quotas: List<Water>,
  forecast: Forecast,
) -> Schedule {
  var schedule = Schedule { trial, left: quotas }
  for hour in 0..forecast.hours { schedule.run_hour(pumps, forecast.wells, hour) }
  schedule
}

pub fn Run.volume(self) -> Kilolitres { @kl_per_hour * (@end_hour - @start_hour) }

pub fn Schedule.is_finished(self) -> Bool { @left.all(left => left == 0) }

// Less spill is better, and then less pumping.
pub fn Schedule.cost(self) -> (Kilolitres, Kilolitres) {
  (@trial.spill(), @runs.sum(run => run.volume()))
}

// On the ground, an hour's pumps run side by side and not in turn. So a pond only releases if
// nothing that's in it or may reach it during the hour is above the limit.
fn Schedule.run_hour(edit self, pumps: [Pump], wells: [Well], hour: Int) {
  var peaks = Peaks {}
  @trial.evaporate_for_an_hour()
  for pump in pumps { _ = peaks.raise(pump.from, @trial.salinity(pump.from)) }

  for well in wells {
    @trial.flow_for_an_hour(well)
    if well.kl_per_hour > 0 { _ = peaks.raise(well.pond_id, well.salinity_mg_l) }
  }

  releasing = @releasing_ponds(pumps, peaks)
  var running = List<read Pump>()
  for at, pump in pumps {
    if pump.limit() is not none or @left[at] == 0 { continue }
    if pump.would_spoil(peaks.of(pump.from), releasing) { continue }
    if @run_pump(at, pump, hour) { running.push(pump) }
  }

  peaks.spread(running)
  for at, pump in pumps {
    if pump.limit() is some(limit) and peaks.of(pump.from) <= limit {
      _ = @run_pump(at, pump, hour)
    }
  }
}

// The ponds that have water to release, each with its strictest limit. Saltier water waits for
// them.
fn Schedule.releasing_ponds(self, pumps: [Pump], peaks: Peaks) -> Map<PondId, Salinity> {
  var limits = Map<PondId, Salinity>()
  for at, pump in pumps {
    limit = pump.limit() else continue
    if @left[at] > 0 and @trial.books.stock(pump.from).water > 0 and peaks.of(pump.from) <= limit {
      limits[pump.from] = min(limits.get(pump.from) else limit, limit)
    }
  }

  limits
}

// Returns whether it moved anything.
fn Schedule.run_pump(edit self, at: Int, pump: Pump, hour: Int) -> Bool {
  peak_salinity = @trial.salinity(pump.from)
  kl_per_hour = @trial.pump(pump, @left[at])
  if kl_per_hour == 0 { return false }

  @left[at] -= kl_per_hour
  @add_run(Run { pump: at, start_hour: hour, end_hour: hour + 1, kl_per_hour, peak_salinity })
  true
}

fn Schedule.add_run(edit self, run: Run) {
  if @latest_runs.get(run.pump) is some(at) {
    edit latest = @runs[at]
    if latest.end_hour == run.start_hour and latest.kl_per_hour == run.kl_per_hour {
      latest.end_hour = run.end_hour
      latest.peak_salinity = max(latest.peak_salinity, run.peak_salinity)
      return
    }
  }

  @latest_runs[run.pump] = @runs.size
  @runs.push(run)
}

// The saltiest water that's in each pond, or flows into it, during one hour.
type Peaks { by_pond: Map<PondId, Salinity> = Map() }

fn Peaks.of(self, id: PondId) -> Salinity { @by_pond.get(id) else 0 }

// Returns whether that's a new peak.
fn Peaks.raise(edit self, id: PondId, salinity: Salinity) -> Bool {
  if salinity <= @of(id) { return false }
  @by_pond[id] = salinity
  true
}

// Follows each peak along every chain of running pumps. None is longer than the list, unless it
// goes round in a circle.
fn Peaks.spread(edit self, running: [read Pump]) {
  for _ in running {
    var has_risen = false
    for pump in running {
      for delivery in pump.deliveries(@of(pump.from)) {
        if @raise(delivery.pond_id, delivery.salinity) { has_risen = true }
      }
    }

    if not has_risen { return }
  }
}
