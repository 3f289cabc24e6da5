// What the scenes in this folder share. Each runs the real server beside a database of its own, on
// a simulated network and clock. The clock starts on 2027-03-01.
import json
import server/scenarios { TestClient, as_user }
import ../database
import ../main

pub fn with_server(scene: fn()) { main.run_after(database.Migrations.steps, [], scene) }

// ## Callers

pub fn with_token(name: Str, token: Str) -> TestClient {
  as_user(name).with_header("authorization", "Bearer {token}")
}

pub fn admin() -> TestClient { with_token("admin", main.admin_token) }

pub fn add_person(name: Str, role: Str) -> TestClient {
  id = add("/accounts", json.object().text("name", name).text("role", role).finish())
  with_token(name, admin().post("/accounts/{id}/token", "").text_at("token"))
}

// ## The site

// Returns the new row's id.
fn add(path: Str, body: Str) -> Int {
  reply = admin().post(path, body)
  expect reply.status() == 201
  reply.int_at("id")
}

// A storage table, in metres and kilolitres. In both of these, a millimetre is 10 kL.
pub type Marks = List<(Text, Int)>
pub const shallow: Marks = [("1", 10_000)]
pub const deep: Marks = [("4", 40_000)]

pub fn pond_body(
  name: Str,
  marks: [(Text, Int)] = deep,
  surface_m2: Int = 10_000,
  catchment_m2: Int = 10_000,
  accuracy: Str? = none,
) -> Text {
  storage = marks.map(((metres, kl)) => "\{\"level_m\":{metres},\"volume_kl\":{kl}}").join(",")
  "\{\"name\":\"{name}\",\"surface_m2\":{surface_m2},\"catchment_m2\":{catchment_m2},"
    + (if accuracy is some(figures) { "\"accuracy\":{figures}," } else { "" })
    + "\"storage\":[{storage}]}"
}

pub fn add_pond(body: Str) -> ignorable Int { add("/ponds", body) }

pub fn replace_pond(id: Int, body: Str) { expect admin().put("/ponds/{id}", body).status() == 204 }

pub const default_accuracy: Str =
  `{"level_mm":10,"meter_percent":2,"rain_percent":10,"evaporation_percent":20,"sample_percent":5}`

pub const odd_accuracy: Str =
  `{"level_mm":0,"meter_percent":100,"rain_percent":3,"evaporation_percent":7,"sample_percent":1}`

pub fn accuracy_of(pond_id: Int) -> Text {
  admin().get("/site").json_at("ponds.{pond_id - 1}.accuracy")
}

pub fn outlet_body(name: Str, limit: Int) -> Text {
  "\{\"name\":\"{name}\",\"salinity_limit_mg_l\":{limit}}"
}

pub fn add_outlet(name: Str, limit: Int) -> ignorable Int {
  add("/outlets", outlet_body(name, limit))
}

pub fn to_pond(id: Int) -> Text { "\"to_pond_id\":{id}" }
pub fn to_outlet(id: Int) -> Text { "\"outlet_id\":{id}" }

pub fn pipe_body(name: Str, from: Int, to: Str, kl_per_hour: Int) -> Text {
  "\{\"name\":\"{name}\",\"pond_id\":{from},{to},\"kl_per_hour\":{kl_per_hour}}"
}

pub fn add_pipe(name: Str, from: Int, to: Str, kl_per_hour: Int = 200) {
  _ = add("/pipes", pipe_body(name, from, to, kl_per_hour))
}

// `ponds` are its feed pond, its clean pond and its brine pond.
pub fn plant_body(
  name: Str,
  ponds: (Int, Int, Int),
  kl_per_hour: Int = 200,
  recovery_percent: Int = 80,
  rejection_percent: Int = 98,
) -> Text {
  json.object()
    .put("name", name)
    .put("feed_pond_id", ponds.0)
    .put("clean_pond_id", ponds.1)
    .put("brine_pond_id", ponds.2)
    .put("kl_per_hour", kl_per_hour)
    .put("recovery_percent", recovery_percent)
    .put("rejection_percent", rejection_percent)
    .finish()
}

pub fn add_plant(body: Str) { _ = add("/plants", body) }

// ## Fields to start from

// Each of them has these two outlets.
pub const farm = 1
pub const landfill = 2

// It has no ponds yet.
pub fn with_outlets(farm_limit: Int = 650, scene: fn()) {
  with_server(() => {
    expect add_outlet("Farm", farm_limit) == farm and add_outlet("Landfill", 400_000) == landfill
    scene()
  })
}

pub const a = 1
pub const b = 2
pub const c = 3

// Three deep ponds, which nothing joins.
pub fn with_ponds(scene: fn()) {
  with_outlets(() => {
    for name in ["A", "B", "C"] { add_pond(pond_body(name)) }
    scene()
  })
}

pub const feed = 1
pub const clean = 2
pub const brine = 3

// A plant with three shallow ponds. Its clean water goes to the farm, whose limit is 1,000 mg/L.
pub fn with_plant(scene: fn()) {
  with_outlets(farm_limit: 1_000, () => {
    for name in ["Feed", "Clean", "Brine"] { add_pond(pond_body(name, shallow)) }
    add_pipe("To the farm", clean, to_outlet(farm), 100)
    add_plant(plant_body("Osmosis", (feed, clean, brine), 100))
    scene()
  })
}
