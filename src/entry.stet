// What an operator writes down, and the event that it is for the books.
import error
import json { Json }
import ./books { Event, Inflow, PondVolume, Release, Sample, Transfer, Treatment }
import ./site { PlantId, Pond, PondId, Site }
import ./storage
import ./units { DailyEvaporation, Level, Rainfall, Salinity, Volume }

pub data Opening { pond_id: PondId, level_m: Level, salinity_mg_l: Salinity }
pub data Rain { pond_id: PondId, rain_mm: Rainfall }
pub data Evaporation { pond_id: PondId, mm_per_day: DailyEvaporation }
pub data LevelReading { pond_id: PondId, level_m: Level }

pub data PlantRun { plant_id: PlantId, feed_kl: Volume, clean_kl: Volume }
  where clean_kl <= feed_kl, "can't have more clean water than feed"

pub type Entry =
  | opening(Opening)
  | inflow(Inflow)
  | rain(Rain)
  | evaporation(Evaporation)
  | transfer(Transfer)
  | treatment(PlantRun)
  | release(Release)
  | level(LevelReading)
  | sample(Sample)

pub Entry is Json { tag = :member("kind") }

// Fails with 422 if the entry doesn't fit the site.
pub fn Entry.event(self, site: Site) -> Event {
  event: Event = match self {
    :opening(held) => :opening(Inflow {
      pond_id: held.pond_id,
      volume_kl: gauged(pond(site, held.pond_id), held.level_m),
      salinity_mg_l: held.salinity_mg_l,
    })
    :inflow(flow) => :inflow(flow)
    :rain(Rain { pond_id, rain_mm }) =>
      :rain(PondVolume { pond_id, volume_kl: pond(site, pond_id).caught(rain_mm) })
    :evaporation(Evaporation { pond_id, mm_per_day }) => :daily_evaporation(PondVolume {
      pond_id,
      volume_kl: pond(site, pond_id).evaporated(mm_per_day),
    })
    :transfer(pumped) => :transfer(pumped)
    :treatment(run) => {
      plant = site.plants.get(run.plant_id) else fail error.new(422, code: "no_such_plant")
      :treatment(Treatment.at_plant(plant, run.feed_kl, run.clean_kl))
    }
    :release(pumped) => {
      if not site.outlets.has(pumped.outlet_id) { fail error.new(422, code: "no_such_outlet") }
      :release(pumped)
    }
    :level(LevelReading { pond_id, level_m }) =>
      :level(PondVolume { pond_id, volume_kl: gauged(pond(site, pond_id), level_m) })
    :sample(found) => :sample(found)
  }

  for id in event.pond_ids() { _ = pond(site, id) }
  event
}

fn pond(site: Site, id: PondId) -> read Pond {
  site.ponds.get(id) else fail error.new(422, code: "no_such_pond")
}

fn gauged(pond: Pond, level: Level) -> Volume {
  storage.volume_at(pond.storage.value, level) else fail error.new(
    422,
    "That level is above the pond's storage table.",
    code: "level_too_high",
  )
}
