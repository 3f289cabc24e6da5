// What has been built on the field.
import json { Json }
import sql { Row }
import ./storage { Storage }
import ./units { Area }

pub type PondId = distinct Int
pub type OutletId = distinct Int

pub type Name = Text where 1 <= it.char_count() <= 100

pub data Pond {
  name: Name,
  surface_m2: Area,    // Water evaporates from this.
  catchment_m2: Area,  // All of the rain on this ends up in the pond.
  storage: json.AsText<Storage>,
} where surface_m2 <= catchment_m2, "must have a catchment that includes its surface"

pub Pond is Json
pub Pond is Row
