// What has been built on the field: its ponds and outlets, and the pipes and plants between them.
import json { Json }
import sql { Row }
import ./storage { Storage }
import ./units {
  Area, DailyEvaporation, Kilolitres, Percent, Rainfall, Salinity, Share, Volume, Water, share_of,
  volume_over,
}

pub type PondId = distinct Int
pub type OutletId = distinct Int
pub type PipeId = distinct Int
pub type PlantId = distinct Int

pub PondId is Json, Row
pub OutletId is Json, Row
pub PipeId is Json, Row
pub PlantId is Json, Row

pub type Name = Text where 1 <= it.char_count() <= 100

pub type Margin = Int where 0 <= it <= 100

// How far off a pond's measurements may be. The percentages are of the booked amounts.
pub data Accuracy is Json, Row {
  level_mm: Margin = 10,
  meter_percent: Margin = 2,
  rain_percent: Margin = 10,
  evaporation_percent: Margin = 20,
  sample_percent: Margin = 5,
}

pub data Pond is Json, Row {
  name: Name,
  surface_m2: Area,    // Water evaporates from this.
  catchment_m2: Area,  // All of the rain on this ends up in the pond.
  storage: json.AsText<Storage>,
  accuracy: Accuracy = Accuracy {},
} where surface_m2 <= catchment_m2, "must have a catchment that includes its surface"

pub fn Pond.capacity(self) -> Volume { storage.capacity(@storage.value) }
pub fn Pond.caught(self, rain: Rainfall) -> Volume { volume_over(@catchment_m2, rain) }
pub fn Pond.evaporated(self, depth: DailyEvaporation) -> Volume { volume_over(@surface_m2, depth) }

// A place where water leaves the field, such as an irrigation scheme.
pub data Outlet is Json, Row { name: Name, salinity_limit_mg_l: Salinity }

pub data Pipe is Json, Row {
  name: Name,
  pond_id: PondId,
  to_pond_id: PondId? = none,
  outlet_id: OutletId? = none,
  kl_per_hour: Volume,
}
  where (to_pond_id is none) != (outlet_id is none) and to_pond_id != pond_id,
    "must lead either to another pond or to an outlet"

pub type Recovery = Percent where 0 < it < 100

pub data Plant is Json, Row {
  name: Name,
  feed_pond_id: PondId,
  clean_pond_id: PondId,
  brine_pond_id: PondId,
  kl_per_hour: Volume,         // Of feed.
  recovery_percent: Recovery,  // How much of the feed comes out as clean water.
  rejection_percent: Share,    // How much less salty the clean water is than the feed.
}
  where feed_pond_id != clean_pond_id
      and feed_pond_id != brine_pond_id
      and clean_pond_id != brine_pond_id, "must have three different ponds"

pub fn Plant.clean_water(self, feed: Water) -> Water {
  Kilolitres.units(share_of(feed.units, @recovery_percent))
}

// Foreign keys see to it that each pond and outlet that a pipe or a plant names is here.
pub data Site {
  ponds: Map<PondId, Pond> = Map(),
  outlets: Map<OutletId, Outlet> = Map(),
  pipes: Map<PipeId, Pipe> = Map(),
  plants: Map<PlantId, Plant> = Map(),
}
