// Carries out a plan on a model that shares no code with the planner. It runs the pumps side by
// side, a minute at a time. Its ponds are those of fields.tests.
import ./fields { Field }
import ./forecast { Forecast }
import ./pumps { Pump }
import ./schedule { Run, Schedule }
import ./site { PondId }
import ./units { Kilolitres }

const saturated = 400.0  // In kg/kL.
const brim = 10_000.0    // In kL.
const drop = 1e-6        // In kL. Less than this is the floats' rounding.

data Tank {
  kl: F64,
  kg: F64,
  room_kl: F64,         // Once the wells' water and the rain are in.
  evaporating_kl: F64,  // In a minute.
  needs_sample: Bool,
  has_crust_sample: Bool,

  // Spills are judged as if nothing evaporated.
  freeboard_kl: F64,
  spilt_kl: F64 = 0.0,
}

// What one minute brings to a tank, and takes from it.
data Flows { in_kl: F64 = 0.0, in_kg: F64 = 0.0, out_kl: F64 = 0.0, needs_sample: Bool = false }

fn Flows.pour(edit self, kl: F64, kg: F64, needs_sample: Bool = false) {
  @in_kl += kl
  @in_kg += kg
  if kl > 0.0 and needs_sample { @needs_sample = true }
}

fn tank_for(field: Field, forecast: Forecast, id: PondId) -> Tank {
  stock = field.books.stock(id)
  kl = F64(stock.water)
  well_kl = forecast.wells.filter(well => well.pond_id == id).sum(well => F64(well.kl_per_hour))
  needs_sample = stock.needs_sample or field.ungauged.has(id)
  var tank = Tank {
    kl,
    kg: if needs_sample { max(F64(stock.salt), kl * saturated) } else { F64(stock.salt) },
    room_kl: brim - kl - well_kl * F64(forecast.hours) - 10.0 * F64(forecast.rain_mm),
    evaporating_kl: F64(field.books.ponds[id].daily_evaporation) / 1_440.0,
    needs_sample,
    has_crust_sample: field.sampled_crusts.has(id),
    freeboard_kl: max(brim - kl, 0.0),
  }

  tank.overflow(strength(tank.kl, tank.kg))
  tank
}

fn Tank.overflow(edit self, kg_per_kl: F64) {
  @kg = max(@kg - max(@kl - brim, 0.0) * kg_per_kl, 0.0)
  @kl = min(@kl, brim)
}

fn strength(kl: F64, kg: F64) -> F64 {
  if kl < drop { 0.0 } else { min(kg / kl, saturated) }
}

// Once all of the minute's inflow has mixed in, and its evaporation has gone.
fn Tank.mixed(self, flows: Flows) -> F64 {
  strength(@kl + flows.in_kl - @evaporating_kl, @kg + flows.in_kg)
}

// What flows out is between this and `mixed`.
fn Tank.unmixed(self, flows: Flows) -> F64 {
  if @kl < drop { @mixed(flows) } else { strength(@kl, @kg) }
}

fn deliver(
  edit flows: List<Flows>,
  pump: Pump,
  kl_per_hour: Kilolitres,
  kg_per_kl: F64,
  needs_sample: Bool = false,
) {
  kl = F64(kl_per_hour) / 60.0
  flows[Int(pump.from)].out_kl += kl
  match pump.route {
    :pond(_, to) => flows[Int(to)].pour(kl, kl * kg_per_kl, needs_sample)
    :outlet(_, _, _) => {}
    :plant(_, plant) => {
      // A plant makes a whole number of litres of clean water in an hour.
      clean_kl = F64(kl_per_hour.units * plant.recovery_percent.units / 10_000) / 60_000.0
      clean_kg = clean_kl * kg_per_kl * (1.0 - F64(plant.rejection_percent) / 100.0)
      flows[Int(plant.clean_pond_id)].pour(clean_kl, clean_kg, needs_sample)
      flows[Int(plant.brine_pond_id)].pour(kl - clean_kl, kl * kg_per_kl - clean_kg, needs_sample)
    }
  }
}

// The first pass moves only the water, and each of the others follows the salt one pond further.
fn minute_flows(tanks: [Tank], from_wells: [Flows], running: [Run], pumps: [Pump]) -> List<Flows> {
  var flows = copy from_wells, sent = tanks.map(_ => 0.0)
  for _ in 0..=tanks.size {
    flows = copy from_wells
    for run in running {
      from = Int(pumps[run.pump].from)
      deliver(edit flows, pumps[run.pump], run.kl_per_hour, sent[from], tanks[from].needs_sample)
    }

    for at, tank in tanks {
      sent[at] = min(tank.mixed(flows[at]), tank.unmixed(flows[at]))
    }
  }

  flows
}

// A minute isn't an instant, so a tank loses the saltier of its two strengths and passes on the
// fresher. The model then errs a little toward fresh, and any breach that it finds is real.
fn Tank.run_minute(edit self, flows: Flows) {
  saltier = max(@mixed(flows), @unmixed(flows))
  @kg = max(@kg + flows.in_kg - flows.out_kl * saltier, 0.0)
  @kl += flows.in_kl - flows.out_kl - @evaporating_kl
  expect flows.out_kl == 0.0 or @kl > -drop  // No pump runs dry.
  @kl = max(@kl, 0.0)
  @overflow(saltier)
  if flows.needs_sample or (@has_crust_sample and @kg < @kl * saturated) { @needs_sample = true }

  @freeboard_kl -= flows.in_kl - flows.out_kl
  spilling = max(-@freeboard_kl, 0.0)
  @freeboard_kl += spilling
  @room_kl += spilling
  @spilt_kl += spilling
}

pub fn expect_safe(field: Field, forecast: Forecast, schedule: Schedule) {
  all_pumps = pumps.of_site(field.site)
  var tanks = field.site.ponds.map((id, _) => tank_for(field, forecast, id))
  var from_wells = tanks.map(_ => Flows {})
  for well in forecast.wells {
    kl = F64(well.kl_per_hour) / 60.0
    from_wells[Int(well.pond_id)].pour(kl, kl * F64(well.salinity_mg_l) / 1_000.0)
  }

  expect schedule.runs.all(run => 0 <= run.start_hour < run.end_hour <= forecast.hours)
  for hour in 0..forecast.hours {
    running = schedule.runs.filter(run => run.start_hour <= hour < run.end_hour)
    var pumped = tanks.map(_ => Flows {})
    for run in running {
      expect running.count(other => other.pump == run.pump) == 1
      expect run.kl_per_hour <= all_pumps[run.pump].kl_per_hour
      deliver(edit pumped, all_pumps[run.pump], run.kl_per_hour, 0.0)
    }

    for at, edit tank in tanks {
      tank.room_kl -= 60.0 * (pumped[at].in_kl - pumped[at].out_kl)
      expect pumped[at].in_kl == 0.0 or tank.room_kl > -drop
      expect pumped[at].in_kl == 0.0 or not field.ungauged.has(PondId(at))
      expect pumped[at].in_kl == 0.0 or not field.leaking.has(PondId(at))
    }

    for _ in 0..60 {
      flows = minute_flows(tanks, from_wells, running, all_pumps)
      for run in running {
        pump = all_pumps[run.pump]
        source = tanks[Int(pump.from)]

        // A sampled crust's water is saturated, or else has to be treated so.
        mg_l = 1_000.0
          * if source.has_crust_sample { saturated } else { source.mixed(flows[Int(pump.from)]) }

        // A salinity that's understated is a breach waiting for a limit to match it.
        expect mg_l <= F64(run.peak_salinity) + 0.001
        if pump.route is :outlet(_, id, _) {
          limit = field.site.outlets[id].salinity_limit_mg_l
          expect mg_l <= F64(limit) + 0.001
          expect limit == 400_000 or not source.needs_sample
        }
      }

      for at, edit tank in tanks { tank.run_minute(flows[at]) }
    }
  }

  spill = tanks.sum(tank => tank.spilt_kl + max(-tank.room_kl, 0.0))
  expect (F64(schedule.spills.total()) - spill).abs() < 0.001
}
