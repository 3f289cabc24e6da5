// Builds small fields for the planner's tests.
import json
import ./books { Books, Inflow }
import ./site { Outlet, OutletId, Pipe, PipeId, Plant, PlantId, Pond, PondId, Recovery, Site }
import ./storage { Mark, Storage }
import ./units { Salinity, Volume }

pub data Field { site: Site = Site {}, books: Books = Books() }

// Each pond holds 10,000 kL, and a millimetre is 10 kL.
pub fn Field.pond(edit self, volume_kl: Volume, salinity_mg_l: Salinity) -> PondId {
  pond_id = PondId(@site.ponds.size)
  marks: Storage = [Mark { level_m: 1, volume_kl: 10_000 }]
  @site.ponds[pond_id] = Pond {
    name: "pond",
    surface_m2: 10_000,
    catchment_m2: 10_000,
    storage: json.AsText(marks),
  }

  @books.apply(:opening(Inflow { pond_id, volume_kl, salinity_mg_l }))
  pond_id
}

pub fn Field.pipe(edit self, pond_id: PondId, to_pond_id: PondId, kl_per_hour: Volume) {
  id = PipeId(@site.pipes.size)
  @site.pipes[id] = Pipe { name: "pipe", pond_id, to_pond_id, kl_per_hour }
}

pub fn Field.farm(edit self, pond_id: PondId, limit: Salinity, kl_per_hour: Volume) {
  (id, outlet_id) = (PipeId(@site.pipes.size), OutletId(@site.outlets.size))
  @site.outlets[outlet_id] = Outlet { name: "farm", salinity_limit_mg_l: limit }
  @site.pipes[id] = Pipe { name: "farm", pond_id, outlet_id, kl_per_hour }
}

pub fn Field.plant(
  edit self,
  feed_pond_id: PondId,
  clean_pond_id: PondId,
  brine_pond_id: PondId,
  kl_per_hour: Volume,
  recovery_percent: Recovery = 80,
) {
  id = PlantId(@site.plants.size)
  @site.plants[id] = Plant {
    name: "plant",
    feed_pond_id,
    clean_pond_id,
    brine_pond_id,
    kl_per_hour,
    recovery_percent,
    rejection_percent: 98,
  }
}
