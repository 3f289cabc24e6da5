// What an operator writes down, and the event that it is for the books.
import error
import json { Json }
import ./books { Event, Haul, Inflow, PondVolume, Release, Sample, Transfer, Treatment }
import ./site { OutletId, PlantId, Pond, PondId, Site }
import ./storage
import ./units { DailyEvaporation, Level, Rainfall, Salinity, Volume }

pub data Opening { pond_id: PondId, level_m: Level, salinity_mg_l: Salinity }
pub data Rain { pond_id: PondId, rain_mm: Rainfall }
pub data Evaporation { pond_id: PondId, mm_per_day: DailyEvaporation }
pub data LevelReading { pond_id: PondId, level_m: Level }

pub data PlantRun { plant_id: PlantId, feed_kl: Volume, clean_kl: Volume }
  where clean_kl <= feed_kl, "can't have more clean water than feed"

pub type Entry =
  | opening(Opening)
  | inflow(Inflow)
  | rain(Rain)
  | evaporation(Evaporation)
  | transfer(Transfer)
  | treatment(PlantRun)
  | release(Release)
  | haul(Haul)
  | level(LevelReading)
  | sample(Sample)

pub Entry is Json { tag = :member("kind") }

// A millimetre over a square metre is a litre, and part of a litre is rounded up.
spec fn is_depth_over(volume: Volume, tenths_of_mm: Int, square_metres: Int) -> Bool {
  10 * (volume.units - 1) < tenths_of_mm * square_metres <= 10 * volume.units
}

spec fn is_gauged(site: Site, id: PondId, level: Level, volume: Volume) -> Bool {
  site.ponds.get(id) is some(pond) and storage.is_volume_at(pond.storage.value, level, volume)
}

// The event says what the entry does, of the same ponds, in volumes by the site's own figures.
spec fn Entry.is_told_by(self, event: Event, site: Site) -> Bool {
  match self {
    :opening(held) => event is :opening(told)
      and told.pond_id == held.pond_id
      and told.salinity_mg_l == held.salinity_mg_l
      and is_gauged(site, held.pond_id, held.level_m, told.volume_kl)
    :inflow(flow) => event is :inflow(told) and told == flow
    :rain(fall) => event is :rain(told)
      and told.pond_id == fall.pond_id
      and site.ponds.get(fall.pond_id) is some(pond)
      and is_depth_over(told.volume_kl, fall.rain_mm.units, pond.catchment_m2)
    :evaporation(rate) => event is :daily_evaporation(told)
      and told.pond_id == rate.pond_id
      and site.ponds.get(rate.pond_id) is some(pond)
      and is_depth_over(told.volume_kl, rate.mm_per_day.units, pond.surface_m2)
    :transfer(pumped) => event is :transfer(told) and told == pumped
    :treatment(run) => event is :treatment(told)
      and told.feed_kl == run.feed_kl
      and told.clean_kl == run.clean_kl
      and site.plants.get(run.plant_id) is some(plant)
      and told.feed_pond_id == plant.feed_pond_id
      and told.clean_pond_id == plant.clean_pond_id
      and told.brine_pond_id == plant.brine_pond_id
      and told.rejection_percent == plant.rejection_percent
    :release(pumped) => event is :release(told) and told == pumped
    :haul(dug) => event is :haul(told) and told == dug
    :level(found) => event is :level(told)
      and told.pond_id == found.pond_id
      and is_gauged(site, found.pond_id, found.level_m, told.volume_kl)
    :sample(found) => event is :sample(told) and told == found
  }
}

// Fails with 422 if the entry doesn't fit the site.
pub fn Entry.event(self, site: Site) -> Event {
  claim if succeeds { @is_told_by(result, site) }

  // The reports list only the site's ponds and outlets, so salt anywhere else would vanish.
  claim if succeeds {
    every id in result.pond_ids() { site.ponds.has(id) }
  }

  claim if succeeds and result is :release(pumped) { site.outlets.has(pumped.outlet_id) }
  claim if succeeds and result is :haul(dug) { site.outlets.has(dug.outlet_id) }

  event: Event = match self {
    :opening(held) => :opening(Inflow {
      pond_id: held.pond_id,
      volume_kl: gauged(pond(site, held.pond_id), held.level_m),
      salinity_mg_l: held.salinity_mg_l,
    })
    :inflow(flow) => :inflow(flow)
    :rain(Rain { pond_id, rain_mm }) =>
      :rain(PondVolume { pond_id, volume_kl: pond(site, pond_id).caught(rain_mm) })
    :evaporation(Evaporation { pond_id, mm_per_day }) => :daily_evaporation(PondVolume {
      pond_id,
      volume_kl: pond(site, pond_id).evaporated(mm_per_day),
    })
    :transfer(pumped) => :transfer(pumped)
    :treatment(run) => {
      plant = site.plants.get(run.plant_id) else fail error.new(422, code: "no_such_plant")
      :treatment(Treatment.at_plant(plant, run.feed_kl, run.clean_kl))
    }
    :release(pumped) => {
      check_outlet(site, pumped.outlet_id)
      :release(pumped)
    }
    :haul(dug) => {
      check_outlet(site, dug.outlet_id)
      :haul(dug)
    }
    :level(LevelReading { pond_id, level_m }) =>
      :level(PondVolume { pond_id, volume_kl: gauged(pond(site, pond_id), level_m) })
    :sample(found) => :sample(found)
  }

  for id in event.pond_ids() { _ = pond(site, id) }
  event
}

fn pond(site: Site, id: PondId) -> read Pond {
  site.ponds.get(id) else fail error.new(422, code: "no_such_pond")
}

fn check_outlet(site: Site, id: OutletId) {
  if not site.outlets.has(id) { fail error.new(422, code: "no_such_outlet") }
}

fn gauged(pond: Pond, level: Level) -> Volume {
  storage.volume_at(pond.storage.value, level) else fail error.new(
    422,
    "That level is above the pond's storage table.",
    code: "level_too_high",
  )
}
