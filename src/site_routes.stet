// An admin describes the field, and everyone may look at it. Nothing is ever removed, since old
// records name it.
import error
import format { Flat }
import json { Json }
import sql { Row }
import server/db { Tx }
import server/http { Created, SignedIn, Staff }
import server/row
import server/verbs { Verbs }
import ./access
import ./site { Outlet, OutletId, Pipe, PipeId, Plant, PlantId, Pond, PondId, Site }

pub fn add_routes(edit router: http.Router<Text>) {
  router.query("GET /site", show_site)
  router.change("POST /ponds", add_pond)
  router.change("PUT /ponds/:id", replace_pond)
  router.change("POST /outlets", add_outlet)
  router.change("PUT /outlets/:id", replace_outlet)
  router.change("POST /pipes", add_pipe)
  router.change("PUT /pipes/:id", replace_pipe)
  router.change("POST /plants", add_plant)
  router.change("PUT /plants/:id", replace_plant)
}

data Listed<T> { id: Int, item: Flat<T> }
Listed<T: Json> is Json
Listed<T: Row> is Row

data Listing is Json {
  ponds: List<Listed<Pond>>,
  outlets: List<Listed<Outlet>>,
  pipes: List<Listed<Pipe>>,
  plants: List<Listed<Plant>>,
}

fn show_site(_: SignedIn<Text>, edit tx: Tx) -> Listing { listing(edit tx) }

fn listing(edit tx: Tx) -> Listing {
  Listing {
    ponds: tx.all<Listed<Pond>>("select * from {access.ponds()} order by id"),
    outlets: tx.all<Listed<Outlet>>("select * from {access.outlets()} order by id"),
    pipes: tx.all<Listed<Pipe>>("select * from {access.pipes()} order by id"),
    plants: tx.all<Listed<Plant>>("select * from {access.plants()} order by id"),
  }
}

pub fn load(edit tx: Tx) -> Site {
  Listing { ponds, outlets, pipes, plants } = listing(edit tx)
  Site {
    ponds: Map.of(ponds, pond => (PondId(pond.id), pond.item.value)),
    outlets: Map.of(outlets, outlet => (OutletId(outlet.id), outlet.item.value)),
    pipes: Map.of(pipes, pipe => (PipeId(pipe.id), pipe.item.value)),
    plants: Map.of(plants, plant => (PlantId(plant.id), plant.item.value)),
  }
}

data Added is Json, Row { id: Int }

fn add_pond(admin: Staff<Text>, edit tx: Tx, pond: Pond) -> Created<Added> {
  accuracy = pond.accuracy
  Created(row.required(tx.execute_one<Added>("""
    insert into {access.ponds_for_admin(admin)} (
      name, surface_m2, catchment_m2, storage,
      level_mm, meter_percent, rain_percent, evaporation_percent, sample_percent)
    values (
      {pond.name}, {pond.surface_m2}, {pond.catchment_m2}, {pond.storage},
      {accuracy.level_mm}, {accuracy.meter_percent}, {accuracy.rain_percent},
      {accuracy.evaporation_percent}, {accuracy.sample_percent})
    returning id
    """)))
}

fn add_outlet(admin: Staff<Text>, edit tx: Tx, outlet: Outlet) -> Created<Added> {
  Created(row.required(tx.execute_one<Added>("""
    insert into {access.outlets_for_admin(admin)} (name, salinity_limit_mg_l)
    values ({outlet.name}, {outlet.salinity_limit_mg_l})
    returning id
    """)))
}

fn add_pipe(admin: Staff<Text>, edit tx: Tx, pipe: Pipe) -> Created<Added> {
  Created(row.required(tx.execute_one<Added>("""
    insert into {access.pipes_for_admin(admin)} (name, pond_id, to_pond_id, outlet_id, kl_per_hour)
    values ({pipe.name}, {pipe.pond_id}, {pipe.to_pond_id}, {pipe.outlet_id}, {pipe.kl_per_hour})
    returning id
    """)))
}

fn add_plant(admin: Staff<Text>, edit tx: Tx, plant: Plant) -> Created<Added> {
  Created(row.required(tx.execute_one<Added>("""
    insert into {access.plants_for_admin(admin)} (
      name, feed_pond_id, clean_pond_id, brine_pond_id,
      kl_per_hour, recovery_percent, rejection_percent)
    values (
      {plant.name}, {plant.feed_pond_id}, {plant.clean_pond_id}, {plant.brine_pond_id},
      {plant.kl_per_hour}, {plant.recovery_percent}, {plant.rejection_percent})
    returning id
    """)))
}

fn replace_pond(admin: Staff<Text>, edit tx: Tx, id: Int, pond: Pond) {
  replace_row(edit tx, access.ponds_for_admin(admin), id, pond)
}

fn replace_outlet(admin: Staff<Text>, edit tx: Tx, id: Int, outlet: Outlet) {
  replace_row(edit tx, access.outlets_for_admin(admin), id, outlet)
}

fn replace_pipe(admin: Staff<Text>, edit tx: Tx, id: Int, pipe: Pipe) {
  replace_row(edit tx, access.pipes_for_admin(admin), id, pipe)
}

fn replace_plant(admin: Staff<Text>, edit tx: Tx, id: Int, plant: Plant) {
  replace_row(edit tx, access.plants_for_admin(admin), id, plant)
}

fn replace_row<Table: sql.Named, T: Row + Copy + Owned>(
  edit tx: Tx,
  rows: sql.Writable<Table, sql.Everyone>,
  id: Int,
  take item: T,
) {
  before = error.found(tx.find_for_update<Listed<T>>(rows, id))
  tx.save(rows, before, Listed { id, item: Flat(item) })
}
