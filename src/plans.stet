// A pumping plan for a rain forecast. It's advice, so it isn't saved and doesn't change the books.
import error
import json { Json }
import server/db
import server/http { SignedIn }
import server/verbs { Verbs }
import ./books { Books }
import ./forecast { Forecast }
import ./journal
import ./planner
import ./pumps { Pump }
import ./replay
import ./schedule { Run }
import ./site { PipeId, PlantId, PondId, Site }
import ./site_routes
import ./trial { Trial }
import ./units { Kilolitres, Salinity }

pub fn add_routes(edit router: http.Router<Text>) { router.read("POST /plan", make_plan) }

data Plan is Json {
  starts_at: Moment,
  leaves_room: Bool,
  spill_kl: Kilolitres,
  runs: List<RunView>,
  ponds: List<Outlook>,
}

data RunView {
  name: Text,
  pipe_id: PipeId?,
  plant_id: PlantId?,
  start_hour: Int,
  end_hour: Int,
  kl_per_hour: Kilolitres,
  volume_kl: Kilolitres,
  salinity_mg_l: Salinity,
}

// A pond's room once the rain has fallen. It's negative if the pond would spill.
data Outlook { pond_id: PondId, name: Text, room_without_plan_kl: Kilolitres, room_kl: Kilolitres }

fn make_plan(_: SignedIn<Text>, request: http.Request, forecast: Forecast) -> Plan {
  (site, books) = db.snapshot(tx => {
    now = journal.past_or_now(edit tx, none)
    (site_routes.load(edit tx), replay.books_at(edit tx, replay.end_of(now)))
  })

  check_wells(books, site, forecast)
  request.compute(() => plan_for(Trial(books, site, forecast), site, forecast))
}

fn check_wells(take books: Books, site: Site, forecast: Forecast) {
  for well in forecast.wells {
    if not site.ponds.has(well.pond_id) { fail error.new(422, code: "no_such_pond") }
    books.apply(:inflow(well.inflow(forecast.hours)))
    books.check_range()
  }
}

fn plan_for(start: Trial, site: Site, forecast: Forecast) -> Plan {
  all_pumps = pumps.of_site(site)
  schedule = planner.plan(start, all_pumps, forecast)
  spill_kl = schedule.trial.spill()
  Plan {
    starts_at: start.books.at,
    leaves_room: spill_kl == 0,
    spill_kl,
    runs: schedule.runs.map(run => run_view(run, all_pumps[run.pump])),
    ponds: site.ponds.map((pond_id, pond) => Outlook {
      pond_id,
      name: pond.name,
      room_without_plan_kl: start.room(pond_id),
      room_kl: schedule.trial.room(pond_id),
    }),
  }
}

fn run_view(run: Run, pump: Pump) -> RunView {
  RunView {
    name: pump.name,
    pipe_id: pump.pipe_id(),
    plant_id: pump.plant_id(),
    start_hour: run.start_hour,
    end_hour: run.end_hour,
    kl_per_hour: run.kl_per_hour,
    volume_kl: run.volume(),
    salinity_mg_l: run.peak_salinity,
  }
}
