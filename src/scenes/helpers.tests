// What the scenes in this folder share. Each runs the real server beside a database of its own, on
// a simulated network and clock. The clock starts on 2027-03-01.
import json
import sql
import server/db
import server/scenarios { Reply, TestClient, as_user }
import server/test_db
import ../database
import ../main
import ../units { Kilolitres }

pub fn with_server(scene: fn()) { main.run_after(database.Migrations.steps, [], scene) }

// Goes straight to the database, past the server.
pub fn run_sql(statement: sql.Statement) {
  with db.Pool = db.new_pool(), db.Db = test_db.of_scene() {
    db.transaction(tx => tx.execute(statement))
  }
}

// ## Callers

pub fn with_token(name: Str, token: Str) -> TestClient {
  as_user(name).with_header("authorization", "Bearer {token}")
}

pub fn admin() -> TestClient { with_token("admin", main.admin_token) }

pub fn add_person(name: Str, role: Str) -> TestClient {
  id = add("/accounts", json.object().text("name", name).text("role", role).finish())
  with_token(name, admin().post("/accounts/{id}/token", "").text_at("token"))
}

// ## The site

// Returns the new row's id.
fn add(path: Str, body: Str) -> Int {
  reply = admin().post(path, body)
  expect reply.status() == 201
  reply.int_at("id")
}

// A storage table, in metres and kilolitres. In both of these, a millimetre is 10 kL.
pub type Marks = List<(Text, Int)>
pub const shallow: Marks = [("1", 10_000)]
pub const deep: Marks = [("4", 40_000)]

pub fn pond_body(
  name: Str,
  marks: [(Text, Int)] = deep,
  surface_m2: Int = 10_000,
  catchment_m2: Int = 10_000,
  accuracy: Str? = none,
) -> Text {
  storage = marks.map(((metres, kl)) => "\{\"level_m\":{metres},\"volume_kl\":{kl}}").join(",")
  "\{\"name\":\"{name}\",\"surface_m2\":{surface_m2},\"catchment_m2\":{catchment_m2},"
    + (if accuracy is some(figures) { "\"accuracy\":{figures}," } else { "" })
    + "\"storage\":[{storage}]}"
}

pub fn add_pond(body: Str) -> ignorable Int { add("/ponds", body) }

pub fn replace_pond(id: Int, body: Str) { expect admin().put("/ponds/{id}", body).status() == 204 }

pub const default_accuracy: Str =
  `{"level_mm":10,"meter_percent":2,"rain_percent":10,"evaporation_percent":20,"sample_percent":5}`

pub const odd_accuracy: Str =
  `{"level_mm":0,"meter_percent":100,"rain_percent":3,"evaporation_percent":7,"sample_percent":1}`

pub fn accuracy_of(pond_id: Int) -> Text {
  admin().get("/site").json_at("ponds.{pond_id - 1}.accuracy")
}

pub fn outlet_body(name: Str, limit: Int) -> Text {
  "\{\"name\":\"{name}\",\"salinity_limit_mg_l\":{limit}}"
}

pub fn add_outlet(name: Str, limit: Int) -> ignorable Int {
  add("/outlets", outlet_body(name, limit))
}

pub fn to_pond(id: Int) -> Text { "\"to_pond_id\":{id}" }
pub fn to_outlet(id: Int) -> Text { "\"outlet_id\":{id}" }

pub fn pipe_body(name: Str, from: Int, to: Str, kl_per_hour: Int) -> Text {
  "\{\"name\":\"{name}\",\"pond_id\":{from},{to},\"kl_per_hour\":{kl_per_hour}}"
}

pub fn add_pipe(name: Str, from: Int, to: Str, kl_per_hour: Int = 200) {
  _ = add("/pipes", pipe_body(name, from, to, kl_per_hour))
}

// `ponds` are its feed pond, its clean pond and its brine pond.
pub fn plant_body(
  name: Str,
  ponds: (Int, Int, Int),
  kl_per_hour: Int = 200,
  recovery_percent: Int = 80,
  rejection_percent: Int = 98,
) -> Text {
  json.object()
    .put("name", name)
    .put("feed_pond_id", ponds.0)
    .put("clean_pond_id", ponds.1)
    .put("brine_pond_id", ponds.2)
    .put("kl_per_hour", kl_per_hour)
    .put("recovery_percent", recovery_percent)
    .put("rejection_percent", rejection_percent)
    .finish()
}

pub fn add_plant(body: Str) { _ = add("/plants", body) }

// ## Fields to start from

// Each of them has these two outlets.
pub const farm = 1
pub const landfill = 2

// It has no ponds yet.
pub fn with_outlets(farm_limit: Int = 650, scene: fn()) {
  with_server(() => {
    expect add_outlet("Farm", farm_limit) == farm and add_outlet("Landfill", 400_000) == landfill
    scene()
  })
}

pub const a = 1
pub const b = 2
pub const c = 3

// Three deep ponds, which nothing joins.
pub fn with_ponds(scene: fn()) {
  with_outlets(() => {
    for name in ["A", "B", "C"] { add_pond(pond_body(name)) }
    scene()
  })
}

pub const feed = 1
pub const clean = 2
pub const brine = 3

// A plant with three shallow ponds. Its clean water goes to the farm, whose limit is 1,000 mg/L.
pub fn with_plant(scene: fn()) {
  with_outlets(farm_limit: 1_000, () => {
    for name in ["Feed", "Clean", "Brine"] { add_pond(pond_body(name, shallow)) }
    add_pipe("To the farm", clean, to_outlet(farm), 100)
    add_plant(plant_body("Osmosis", (feed, clean, brine), 100))
    scene()
  })
}

pub const dam = 4
pub const creek = 3
pub const still = 2

// The proofs take the site as it's loaded, so this adds a pond, an outlet and a plant with figures
// of their own. In the dam, a millimetre of rain is 30 kL, and of evaporation 20 kL.
pub fn with_dam(scene: fn()) {
  with_plant(() => {
    add_pond(pond_body("Dam", [("2", 50_000)], surface_m2: 20_000, catchment_m2: 30_000))
    add_outlet("Creek", 200)
    add_pipe("To the creek", dam, to_outlet(creek), 50)
    add_plant(
      plant_body("Still", (dam, brine, feed), 10, recovery_percent: 50, rejection_percent: 90)
    )
    scene()
  })
}

// ## Times

fn timestamp(year_and_month: Str, day: Int, hour: Int = 0) -> Text {
  "{year_and_month}-{day.zero_pad(2)}T{hour.zero_pad(2)}:00:00Z"
}

pub fn september(day: Int) -> Text { timestamp("2026-09", day) }
pub fn october(day: Int) -> Text { timestamp("2026-10", day) }
pub fn november(day: Int) -> Text { timestamp("2026-11", day) }
pub fn december(day: Int, hour: Int = 0) -> Text { timestamp("2026-12", day, hour) }
pub fn february(day: Int) -> Text { timestamp("2027-02", day) }

// ## Records
// An entry is a record's fields, apart from its time.

fn entry(kind: Str, pond_id: Int, fields: Str) -> Text {
  "\"kind\":\"{kind}\",\"pond_id\":{pond_id},{fields}"
}

pub fn opening(pond_id: Int, metres: Str, mg_l: Int) -> Text {
  entry("opening", pond_id, "\"level_m\":{metres},\"salinity_mg_l\":{mg_l}")
}

pub fn inflow(pond_id: Int, kl: Int, mg_l: Int) -> Text {
  entry("inflow", pond_id, "\"volume_kl\":{kl},\"salinity_mg_l\":{mg_l}")
}

pub fn rain(pond_id: Int, mm: Str) -> Text { entry("rain", pond_id, "\"rain_mm\":{mm}") }

pub fn evaporation(pond_id: Int, mm_per_day: Int) -> Text {
  entry("evaporation", pond_id, "\"mm_per_day\":{mm_per_day}")
}

pub fn transfer(from: Int, to: Int, kl: Int) -> Text {
  entry("transfer", from, "{to_pond(to)},\"volume_kl\":{kl}")
}

pub fn treatment(feed_kl: Int, clean_kl: Int, plant_id: Int = 1) -> Text {
  "\"kind\":\"treatment\",\"plant_id\":{plant_id},\"feed_kl\":{feed_kl},\"clean_kl\":{clean_kl}"
}

pub fn release(pond_id: Int, outlet_id: Int, kl: Int) -> Text {
  entry("release", pond_id, "{to_outlet(outlet_id)},\"volume_kl\":{kl}")
}

pub fn haul(pond_id: Int, outlet_id: Int, kg: Int) -> Text {
  entry("haul", pond_id, "{to_outlet(outlet_id)},\"salt_kg\":{kg}")
}

pub fn level(pond_id: Int, metres: Str) -> Text { entry("level", pond_id, "\"level_m\":{metres}") }

pub fn sample(pond_id: Int, mg_l: Int) -> Text {
  entry("sample", pond_id, "\"salinity_mg_l\":{mg_l}")
}

// Sends a record that may be refused. With no time, it's of this moment.
pub fn post_record(client: TestClient, at: Str?, fields: Str) -> Reply {
  time = if at is some(given) { "\"at\":\"{given}\"," } else { "" }
  client.post("/records", "\{{time}{fields}}")
}

pub fn record(at: Str?, fields: Str) -> ignorable Reply {
  reply = post_record(admin(), at, fields)
  expect reply.status() == 201
  reply
}

// Adds one a day, from 1 December.
pub fn record_daily(entries: [Text]) -> ignorable List<Reply> {
  List.filled_by(entries.size, at => record(december(at + 1), entries[at]))
}

// Adds a deep pond that opens on 1 December.
pub fn open_pond(name: Str, metres: Str, mg_l: Int) -> ignorable Int {
  pond_id = add_pond(pond_body(name))
  record(december(1), opening(pond_id, metres, mg_l))
  pond_id
}

pub fn void(id: Int) {
  expect admin().post("/records/{id}/void", `{"reason":"A mistake"}`).status() == 204
}

// A February for `with_plant`, by the day. The comments have the figures, worked out by hand.
pub const month: List<(Int, Text)> = [
  (1, opening(feed, "0.4", 4_000)),  // 4,000 kL, 16 t
  (1, inflow(feed, 1_000, 4_000)),
  (1, evaporation(feed, 10)),
  (11, evaporation(feed, 0)),     // 4,000 kL at 5,000 mg/L
  (12, treatment(2_500, 2_000)),  // 200 kg gets through.
  (13, release(clean, farm, 1_500)),
  (14, transfer(feed, brine, 340)),  // 1,700 kg
  (15, rain(brine, "16")),           // The brine is 1,000 kL at 14,000 mg/L.
  (20, level(brine, "0.09")),        // A tenth of it has leaked.
  (20, sample(brine, 14_000)),
]

// ## Reports

pub fn load(water_kl: Int, salt_kg: Int) -> Text {
  "\{\"water_kl\":{water_kl}.000,\"salt_kg\":{salt_kg}.000000}"
}

// A pond's water and salt, as a `load`.
pub fn held(pond_id: Int) -> Text {
  balance = admin().get("/balance")
  pond = "ponds.{pond_id - 1}"
  (water, salt) = (balance.json_at("{pond}.water_kl"), balance.json_at("{pond}.salt_kg"))
  "\{\"water_kl\":{water},\"salt_kg\":{salt}}"
}

pub fn needs_sample(pond_id: Int) -> Bool {
  json.decode<Bool>(admin().get("/balance").json_at("ponds.{pond_id - 1}.needs_sample"))
}

fn figures(part: Str, names: [Str], query: Str = "") -> Text {
  balance = admin().get("/balance{query}")
  names.map(name => balance.json_at("{part}.{name}").without_trailing_zeros()).join(" ")
}

pub fn pond_shows(id: Int) -> Text {
  figures("ponds.{id - 1}", ["water_kl", "salt_kg", "solid_salt_kg", "salinity_mg_l"])
}

pub fn outlet_shows(id: Int, query: Str = "") -> Text {
  figures("outlets.{id - 1}", ["water_kl", "salt_kg", "unsampled_kl", "hauled_kg"], query)
}

// Pond A holds this and needs no sample, and that's all that the field can't explain.
pub fn expect_balance(in_pond: Str, unexplained: Str) {
  expect held(a) == in_pond and not needs_sample(a)
  expect admin().get("/balance").json_at("unexplained") == unexplained
}

// The balance at the end of December, and the losses.
pub fn books_shown() -> List<Text> {
  ["/balance?at={december(31)}", "/losses"].map(path => admin().get(path).body)
}

// The ponds in the report's order, with a mark after each that's leaking.
pub fn leaking(query: Str = "") -> Text {
  report = admin().get("/leaks{query}")
  List
    .filled_by(report.int_at("ponds.size"), at => {
      mark = if report.json_at("ponds.{at}.leaking") == "true" { "!" } else { "" }
      report.text_at("ponds.{at}.name") + mark
    })
    .join(" ")
}

// The values of a pond's `water` or `salt`, with times in December as the day of the month.
pub fn finding(pond_id: Int, part: Str, query: Str = "") -> Text {
  report = json.parse(admin().get("/leaks{query}").body)
  for pond in report.at("ponds").items() {
    if pond.at("pond_id").int() != pond_id { continue }
    if not pond.entries().any(member => member.name == part) { return "none" }
    return pond.at(part)
      .entries()
      .map(member => {
        member.value.json()
          .replace("2026-12-", "")
          .replace("T00:00:00.000Z", "")
          .replace(`"`, "")
          .without_trailing_zeros()
      })
      .join(" ")
  }

  panic("every pond is listed")
}

// ## Plans

pub fn well(pond_id: Int, kl_per_hour: Int, mg_l: Int) -> Text {
  "\{\"pond_id\":{pond_id},\"kl_per_hour\":{kl_per_hour},\"salinity_mg_l\":{mg_l}}"
}

pub fn storm(
  rain_mm: Int = 300,
  hours: Int = 48,
  wells: [Text] = [],
  leaks_since: Str? = none,
) -> Text {
  var fields: List<Text> = ["\"rain_mm\":{rain_mm}", "\"hours\":{hours}"]
  if not wells.is_empty() { fields.push("\"wells\":[{wells.join(",")}]") }
  if leaks_since is some(since) { fields.push("\"leaks_since\":\"{since}\"") }
  "\{{fields.join(",")}}"
}

// The kilolitres that each pipe or plant moves, if any, and then the spill.
pub fn planned(forecast: Str = storm()) -> Text {
  plan = admin().post("/plan", forecast)
  var moved = Map<Text, Kilolitres>()
  for at in 0..plan.int_at("runs.size") {
    moved.get_or_insert(plan.text_at("runs.{at}.name"), 0) += json.decode<Kilolitres>(
      plan.json_at("runs.{at}.volume_kl")
    )
  }

  moved["Spill"] = json.decode<Kilolitres>(plan.json_at("spill_kl"))
  moved.map((name, kl) => "{name}: {kl.text().without_trailing_zeros()}").join(", ")
}

// Whether the plan shows each of ponds A, B and C as `leaking`, or as `needs_level`.
pub fn plan_flags(name: Str, forecast: Str = storm()) -> List<Bool> {
  plan = admin().post("/plan", forecast)
  [a, b, c].map(pond_id => json.decode<Bool>(plan.json_at("ponds.{pond_id - 1}.{name}")))
}
