// A coming storm, and the room that it leaves in a pond.
import json { Json }
import ./books { Inflow }
import ./safety
import ./site { Pond, PondId }
import ./units { Kilolitres, Rainfall, Salinity, Water }

// Up to two weeks.
pub type Hours = Int where 1 <= it <= 336

pub type WellRate = Kilolitres where 0 <= it <= 100_000
pub data Well { pond_id: PondId, kl_per_hour: WellRate, salinity_mg_l: Salinity }
pub type Wells = List<Well> where it.size <= 500

pub data Forecast is Json {
  rain_mm: Rainfall,
  hours: Hours,       // Until the rain begins.
  wells: Wells = [],  // What goes on flowing in until then.

  // Nothing is pumped into a pond that's leaking over the period from this time until now.
  leaks_since: Moment? = none,
}

pub fn Well.inflow(self, hours: Hours) -> Inflow {
  Inflow { pond_id: @pond_id, volume_kl: @kl_per_hour * hours, salinity_mg_l: @salinity_mg_l }
}

pub fn Forecast.hourly_inflow(self, id: PondId) -> Kilolitres {
  claim result.units == safety.from_wells(@wells, id).litres

  @wells.filter(well => well.pond_id == id).sum(well => well.kl_per_hour)
}

pub fn Forecast.from_wells(self, id: PondId) -> Kilolitres { @hourly_inflow(id) * @hours }

// Filling this much room leaves space for all that's coming, and not a litre more.
pub spec fn Forecast.leaves(self, room: Kilolitres, id: PondId, pond: Pond, held: Water) -> Bool {
  // In tenths of a litre.
  filled = 10 * (held.units + room.units)
    + pond.catchment_m2 * @rain_mm.units
    + 10 * @hours * @wells.filter(well => well.pond_id == id).sum(well => well.kl_per_hour.units)
  top = pond.storage.value.last() else return false
  brim = 10 * top.volume_kl.units
  brim - 10 < filled <= brim
}

// What a pond could take on top of the wells' water and the rain. It's negative if it would spill.
// Evaporation isn't counted on, since there may be little before a storm.
pub fn Forecast.room(self, id: PondId, pond: Pond, held: Water) -> Kilolitres {
  claim @leaves(result, id, pond, held)

  pond.capacity() - held - @from_wells(id) - pond.caught(@rain_mm)
}
