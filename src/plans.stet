// A pumping plan for a rain forecast. It's advice, so it isn't saved and doesn't change the books.
import error
import json { Json }
import server/db
import server/http { SignedIn }
import server/verbs { Verbs }
import ./books { Books }
import ./forecast { Forecast }
import ./journal
import ./leaks
import ./planner
import ./pumps { Pump }
import ./replay
import ./safety
import ./schedule { Run, litres_pumped, timetable }
import ./site { PipeId, PlantId, PondId, Site }
import ./site_routes
import ./trial { Trial }
import ./units { Kilolitres, Salinity }

pub fn add_routes(edit router: http.Router<Text>) { router.read("POST /plan", make_plan) }

data Plan is Json {
  starts_at: Moment,
  leaves_room: Bool,
  spill_kl: Kilolitres,
  runs: List<RunView>,
  ponds: List<Outlook>,
}

data RunView {
  name: Text,
  pipe_id: PipeId?,
  plant_id: PlantId?,
  start_hour: Int,
  end_hour: Int,
  kl_per_hour: Kilolitres,
  volume_kl: Kilolitres,
  salinity_mg_l: Salinity,
}

// A pond's room once the rain has fallen. If it would spill, then or earlier, it's minus how much.
data Outlook {
  pond_id: PondId,
  name: Text,
  room_without_plan_kl: Kilolitres,
  room_kl: Kilolitres,
  needs_level: Bool,
  leaking: Bool,
}

fn make_plan(_: SignedIn<Text>, request: http.Request, forecast: Forecast) -> Plan {
  (site, books, leaking) = db.snapshot(tx => {
    now = replay.end_of(journal.past_or_now(edit tx, none))
    site = site_routes.load(edit tx)
    var leaking = Set<PondId>()
    if forecast.leaks_since is some(since) {
      stretch = replay.stretch(edit tx, journal.past_or_now(edit tx, since), now)
      for id, pond in site.ponds {
        if leaks.judge(id, pond, stretch).leaking { leaking.add(id) }
      }
    }

    (site, replay.books_at(edit tx, now), leaking)
  })

  check_wells(books, site, forecast)
  request.compute(() => plan_for(books, site, forecast, leaking))
}

fn check_wells(take books: Books, site: Site, forecast: Forecast) {
  for well in forecast.wells {
    if not site.ponds.has(well.pond_id) { fail error.new(422, code: "no_such_pond") }
    books.apply(:inflow(well.inflow(forecast.hours)))
    books.check_range()
  }
}

spec fn RunView.is_of(self, pump: Pump) -> Bool {
  match pump.route {
    :pond(id, _) | :outlet(id, _, _) => @pipe_id == id and @plant_id is none
    :plant(id, _) => @plant_id == id and @pipe_id is none
  }
}

spec fn RunView.litres_in(self, hour: Int) -> Int {
  if @start_hour <= hour < @end_hour { @kl_per_hour.units } else { 0 }
}

spec fn Plan.litres_pumped(self, pump: Pump, hour: Int) -> Int {
  @runs.sum(run => if run.is_of(pump) { run.litres_in(hour) } else { 0 })
}

// What each pump moves in each hour, for an operator who does as the plan says.
spec fn Plan.timetable(self, pumps: [Pump], hours: Int) -> [[Int]] {
  range_list(0, hours).map(hour => pumps.map(pump => @litres_pumped(pump, hour)))
}

fn plan_for(books: Books, site: Site, forecast: Forecast, leaking: Set<PondId>) -> Plan {
  // `Trial.new` and `pumps.of_site` claim that this has the site's own rooms, pumps and limits.
  spec field = Trial(books, site, forecast, leaking).start(pumps.of_site(site), forecast.wells)

  // Doing as the plan says overfills no pond, fills none that's ungauged or leaking, and breaks no
  // outlet's limit.
  claim field.allows(result.timetable(field.pumps, forecast.hours))

  // That takes the water of an ungauged pond to need a sample, wherever it goes.
  claim every id, _ in site.ponds {
    field.after([], id).tally == books.tally(id).doubted_if_ungauged()
  }

  // The timetable leaves out none of the runs.
  claim every run in result.runs {
    0 <= run.start_hour < run.end_hour <= forecast.hours
      and run.kl_per_hour >= 0
      and run.volume_kl.units == run.kl_per_hour.units * (run.end_hour - run.start_hour)
      and field.pumps.any(pump => run.is_of(pump))
  }

  // It reports each pond, with the room that the pond would really have, or all that it would
  // spill.
  claim result.ponds.map(pond => pond.pond_id) == site.ponds.keys()
  claim every pond in result.ponds {
    held = books.stock(pond.pond_id).water
    forecast.leaves(pond.room_without_plan_kl, pond.pond_id, site.ponds[pond.pond_id], held)
      and pond.room_kl.units
        == field.outlook(result.timetable(field.pumps, forecast.hours), pond.pond_id)
  }

  claim every pond in result.ponds { pond.needs_level == books.tally(pond.pond_id).needs_level }

  // No run leads to a pond that's shown as leaking.
  claim every pond in result.ponds { pond.leaking == leaking.has(pond.pond_id) }
  claim every pond in result.ponds {
    every pump in field.pumps {
      if pond.leaking and safety.leads_to(pump, pond.pond_id) {
        every hour in 0..forecast.hours { result.litres_pumped(pump, hour) == 0 }
      }
    }
  }

  // No pond spills because of the plan, or spills more. If it says that there's room, none spills.
  claim every pond in result.ponds {
    pond.room_kl >= min(pond.room_without_plan_kl, 0)
      and if result.leaves_room { pond.room_kl >= 0 }
  }

  // No run shows a salinity above the limit of the outlet that its pipe leads to.
  claim every run in result.runs {
    if run.pipe_id is some(id) and site.pipes.get(id)?.outlet_id is some(outlet_id) {
      site.outlets.get(outlet_id) is some(outlet)
        and run.salinity_mg_l <= outlet.salinity_limit_mg_l
    }
  }

  start = Trial(books, site, forecast, leaking)
  all_pumps = pumps.of_site(site)
  schedule = planner.plan(start, all_pumps, forecast)
  spill_kl = schedule.spills.total()
  plan = Plan {
    starts_at: start.books.at,
    leaves_room: spill_kl == 0,
    spill_kl,
    runs: schedule.runs.map(run => run_view(run, all_pumps[run.pump])),
    ponds: site.ponds.map((pond_id, pond) => Outlook {
      pond_id,
      name: pond.name,
      room_without_plan_kl: start.room(pond_id),
      room_kl: schedule.spills.outlook(pond_id),
      needs_level: books.stock(pond_id).needs_level,
      leaking: leaking.has(pond_id),
    }),
  }

  prove every at, pump in all_pumps {
    every hour in 0..forecast.hours {
      plan.litres_pumped(pump, hour) == litres_pumped(schedule.runs, at, hour)
    }
  }

  prove plan.timetable(all_pumps, forecast.hours)
    == timetable(schedule.runs, all_pumps.size, forecast.hours)
  prove every pond in plan.ponds { pond.room_kl >= min(pond.room_without_plan_kl, 0) } by {
    safety.no_pond_spills_more(field, plan.timetable(all_pumps, forecast.hours), pond.pond_id)
  }

  plan
}

fn run_view(run: Run, pump: Pump) -> RunView {
  RunView {
    name: pump.name,
    pipe_id: pump.pipe_id(),
    plant_id: pump.plant_id(),
    start_hour: run.start_hour,
    end_hour: run.end_hour,
    kl_per_hour: run.kl_per_hour,
    volume_kl: run.volume(),
    salinity_mg_l: run.peak_salinity,
  }
}
