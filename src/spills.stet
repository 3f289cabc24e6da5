// What each pond would spill: in the rain, or before it, as the wells fill a pond whose pumps are
// waiting or too slow. Evaporation isn't counted on.
import ./forecast { Forecast }
import ./safety { Past, Start }
import ./site { PondId }
import ./trial { Trial }
import ./units { Kilolitres, Water }

data Watch {
  from_wells: Kilolitres,  // In an hour.
  room: Kilolitres,        // The trial's, which changes by what's pumped.
  freeboard: Kilolitres,   // As if nothing ran off, so it may be negative.
  overflow: Water = 0,
}

spec fn Watch.has_followed(self, start: Start, hours: [[Int]], id: PondId) -> Bool {
  @from_wells.units == safety.from_wells(start.wells, id).litres
    and @room.units == start.after(hours, id).room
    and @freeboard.units == start.freeboard(hours, id)
    and @overflow.units == start.overflow(hours, id)
}

pub type Spills { ponds: Map<PondId, Watch> }

pub spec fn Spills.has_followed(self, start: Start, hours: [[Int]]) -> Bool {
  (every id, _ in start.brims { @ponds.has(id) })
    and every id, pond in @ponds { pond.has_followed(start, hours, id) }
}

pub fn Spills.new(trial: Trial, forecast: Forecast, start: ProofOnly<Start>) -> Spills {
  proved require trial.has_followed(start, []) and start.wells == forecast.wells
  claim result.has_followed(start, [])

  var ponds = Map<PondId, Watch>()
  for id, brim in trial.brims {
    invariant every done, pond in ponds { pond.has_followed(start, [], done) }

    ponds[id] = Watch {
      from_wells: forecast.hourly_inflow(id),
      room: trial.room(id),
      freeboard: max(brim - trial.books.stock(id).water, 0),
    }
  }

  Spills { ponds }
}

// `past` includes the hour that the trial has just run.
pub fn Spills.end_hour(edit self, trial: Trial, past: ProofOnly<Past>) {
  proved require past.hours.size > 0 and trial.has_followed(past.start, past.hours)
  proved require @has_followed(past.start, past.hours[..past.hours.size - 1])
  claim @has_followed(past.start, past.hours)

  for id, edit pond in @ponds {
    room = trial.room(id)
    pond.freeboard += room - pond.room - pond.from_wells
    pond.room = room
    pond.overflow = max(pond.overflow, -pond.freeboard)
  }
}

// A pond's room once the rain has fallen, or minus all that it spills, then or earlier.
pub fn Spills.outlook(self, id: PondId) -> Kilolitres { @ponds[id].outlook() }

fn Watch.outlook(self) -> Kilolitres {
  if @overflow == 0 { @room } else { min(@room, -@overflow) }
}

pub fn Spills.total(self) -> Kilolitres { @ponds.values().sum(pond => max(-pond.outlook(), 0)) }
