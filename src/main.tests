// These tests run the real server beside an empty database, on a simulated network and clock.
import error
import json
import sql
import tasks
import server/db { Schema }
import server/scenarios {
  Reply, TestClient, anonymous, as_user, becomes_true, day, kill, start, wait,
}
import server/test_db

with main

fn with_server(scene: fn()) { run_after(database.Migrations.steps, [], scene) }

fn with_token(name: Str, token: Str) -> TestClient {
  as_user(name).with_header("authorization", "Bearer {token}")
}

fn admin() -> TestClient { with_token("admin", admin_token) }

fn add_person(name: Str, role: Str) -> TestClient {
  body = json.object().text("name", name).text("role", role).finish()
  id = admin().post("/accounts", body).int_at("id")
  with_token(name, admin().post("/accounts/{id}/token", "").text_at("token"))
}

// One hectare with upright sides, so a millimetre is 10 kL. It's full at 10,000 kL.
fn pond_body(name: Str) -> Text {
  `{"name":"NAME","surface_m2":10000,"catchment_m2":10000,`.replace("NAME", name)
    + `"storage":[{"level_m":1,"volume_kl":10000}]}`
}

// Ponds 1, 2 and 3 are the plant's feed, clean water and brine. The clean water goes to a farm.
fn build_field() {
  for name in ["Feed", "Clean", "Brine"] { build("/ponds", pond_body(name)) }
  build("/outlets", `{"name":"Farm","salinity_limit_mg_l":1000}`)
  build("/pipes", `{"name":"To the farm","pond_id":2,"outlet_id":1,"kl_per_hour":100}`)
  build(
    "/plants",
    `{"name":"Osmosis","feed_pond_id":1,"clean_pond_id":2,"brine_pond_id":3,`
      + `"kl_per_hour":100,"recovery_percent":80,"rejection_percent":98}`,
  )
}

fn build(path: Str, body: Str) { expect admin().post(path, body).status() == 201 }

// ## Records

// Builds the field, and gives the scene an operator. The clock starts on 2027-03-01.
fn with_field(scene: fn(TestClient)) {
  with_server(() => {
    build_field()
    scene(add_person("ann", "operator"))
  })
}

fn post_record(client: TestClient, day_of_february: Int, fields: Str) -> Reply {
  client.post("/records", "\{\"at\":\"{february(day_of_february)}\",{fields}}")
}

fn record(client: TestClient, day_of_february: Int, fields: Str) {
  expect post_record(client, day_of_february, fields).status() == 201
}

fn february(day_of_month: Int) -> Text { "2027-02-{day_of_month.zero_pad(2)}T00:00:00Z" }

const well_water: Str = `"kind":"inflow","pond_id":1,"volume_kl":1000,"salinity_mg_l":4000`

// ## Reports

fn load(water_kl: Int, salt_kg: Int) -> Text {
  "\{\"water_kl\":{water_kl}.000,\"salt_kg\":{salt_kg}.000000}"
}

// The comments have the figures, worked out by hand.
const month: List<(Int, Text)> = [
  (1, `"kind":"opening","pond_id":1,"level_m":0.4,"salinity_mg_l":4000`),  // 4,000 kL, 16 t
  (1, `"kind":"inflow","pond_id":1,"volume_kl":1000,"salinity_mg_l":4000`),
  (1, `"kind":"evaporation","pond_id":1,"mm_per_day":10`),
  (11, `"kind":"evaporation","pond_id":1,"mm_per_day":0`),                 // 4,000 kL at 5,000 mg/L
  (12, `"kind":"treatment","plant_id":1,"feed_kl":2500,"clean_kl":2000`),  // 200 kg gets through.
  (13, `"kind":"release","pond_id":2,"outlet_id":1,"volume_kl":1500`),
  (14, `"kind":"transfer","pond_id":1,"to_pond_id":3,"volume_kl":340`),  // 1,700 kg
  (15, `"kind":"rain","pond_id":3,"rain_mm":16`),  // The brine is 1,000 kL at 14,000 mg/L.
  (20, `"kind":"level","pond_id":3,"level_m":0.09`),  // A tenth of it has leaked.
  (20, `"kind":"sample","pond_id":3,"salinity_mg_l":14000`),
]

// ## Openings

fn in_2026(month_and_day: Str) -> Text { "2026-{month_and_day}T00:00:00Z" }

// Adds a record of pond 1.
fn enter(month_and_day: Str, fields: Str) -> Reply {
  reply = admin().post("/records", "\{\"at\":\"{in_2026(month_and_day)}\",\"pond_id\":1,{fields}}")
  expect reply.status() == 201
  reply
}

fn held(balance: Reply, index: Int) -> Text {
  (water, salt) =
    (balance.json_at("ponds.{index}.water_kl"), balance.json_at("ponds.{index}.salt_kg"))
  "\{\"water_kl\":{water},\"salt_kg\":{salt}}"
}

// ## Samples

fn expect_balance(in_pond: Str, unexplained: Str) {
  balance = admin().get("/balance")
  expect held(balance, 0) == in_pond
  expect balance.json_at("unexplained") == unexplained
  expect balance.json_at("ponds.0.needs_sample") == "false"
}

// ## Checkpoints

fn run_sql(statement: sql.Statement) {
  with db.Pool = db.new_pool(), db.Db = test_db.of_scene() {
    db.transaction(tx => tx.execute(statement))
  }
}

// Adds a small inflow to the feed pond every 20 minutes, through most of February.
fn add_long_history() {
  run_sql("""
    insert into record (at, stage, entry, event, pond_ids, recorded_by)
    select timestamptz '2027-02-01Z' + n * interval '20 minutes', 0, flow, flow, array[1], 1
    from generate_series(1, 1600) n,
      jsonb_build_object('kind', 'inflow', 'pond_id', 1, 'volume_kl', 1, 'salinity_mg_l', 1000) flow
    """)
}

fn balances() -> List<Text> {
  [5, 10, 16, 28].map(on_day => admin().get("/balance?at={february(on_day)}").body)
}

fn leak_reports() -> List<Text> {
  [(1, 10), (1, 28), (10, 28), (24, 28)].map(((from, to)) => {
    admin().get("/leaks?from={february(from)}&to={february(to)}").body
  })
}

fn expect_checkpoints_change_nothing() {
  expect test_db.rows("select id from checkpoint").size == 3
  with_checkpoints = balances() + leak_reports()
  run_sql("delete from checkpoint")
  expect balances() + leak_reports() == with_checkpoints
}

test "a late record or a void leaves no stale checkpoint" {
  voids = each(false, true)
  with_field(ann => {
    add_long_history()
    for (on_day, fields) in month { record(ann, on_day, fields) }
    record(ann, 9, `"kind":"level","pond_id":1,"level_m":0.3`)
    record(ann, 25, `"kind":"level","pond_id":1,"level_m":0.6`)
    record(ann, 8, `"kind":"sample","pond_id":1,"salinity_mg_l":9000`)
    record(ann, 6, `"kind":"haul","pond_id":1,"outlet_id":1,"salt_kg":700`)
    if voids {
      [[some(id)]] = test_db.rows("select min(id) from checkpoint") else panic("there are three")
      expect ann.post("/records/{id}/void", `{"reason":"Meter fault"}`).status() == 204
    }

    expect_checkpoints_change_nothing()
  })
}

test "the server makes any checkpoints that are missing before it serves" {
  kept = each(0, 1, 3)
  with_field(ann => {
    add_long_history()
    record(ann, 1, well_water)
    run_sql("delete from checkpoint where id > {500 * kept}")
    kill()
    start([])
    expect_checkpoints_change_nothing()
  })
}

test "operators who record at the same time are all counted" {
  with_field(ann => {
    add_long_history()
    statuses = tasks.map_index(6, i => post_record(ann, 1 + 4 * i, well_water).status())
    expect statuses.all(status => status == 201)
    expect ann.get("/balance").json_at("wells") == load(7_600, 25_600)
    expect_checkpoints_change_nothing()
  })
}

// ## Upgrades

// How many migrations each release had.
const first_release = 13
const second_release = 18
const third_release = 19
const fourth_release = 20
const fifth_release = 21
const sixth_release = 23
const seventh_release = 24

// The first release gave an opening the same stage as an inflow.
const old_opening: Sql = """
  insert into pond (name, surface_m2, catchment_m2, storage)
  values ('A', 10000, 10000, '[\{"level_m":4,"volume_kl":40000}]');
  insert into record (at, stage, entry, event, pond_ids, recorded_by)
  select '2026-12-02Z', 0, flow, flow, array[1], 1
  from cast('\{"kind":"inflow","pond_id":1,"volume_kl":2000,"salinity_mg_l":1000}' as jsonb) flow;
  insert into record (at, stage, entry, event, pond_ids, recorded_by) values (
    '2026-12-02Z', 0,
    '\{"kind":"opening","pond_id":1,"level_m":1,"salinity_mg_l":4000}',
    '\{"kind":"opening","pond_id":1,"volume_kl":10000,"salinity_mg_l":4000}',
    array[1], 1)
  """

// Starts the server on a database that an earlier release left with these rows.
fn after_upgrade(release: Size, inserts: [Sql], scene: fn()) {
  test_db.run(main, database.Migrations.steps[..release], inserts: inserts, scene)
}

test "an opening that the first release saved comes first in its moment" {
  after_upgrade(first_release, [old_opening], () => {
    expect admin().get("/records").text_at("items.0.kind") == "opening"
    balance = admin().get("/balance")
    expect held(balance, 0) == load(12_000, 42_000)
    expect balance.json_at("opening") == load(10_000, 40_000)
  })
}

// Rain from before the opening, and a checkpoint that has the opening on top of it.
const old_checkpoint: Sql = """
  insert into record (at, stage, entry, event, pond_ids, recorded_by) values (
    '2026-12-01Z', 0,
    '\{"kind":"rain","pond_id":1,"rain_mm":100}',
    '\{"kind":"rain","pond_id":1,"volume_kl":1000}',
    array[1], 1);
  insert into checkpoint values ('2026-12-02Z', 0, 2, '\{
    "at":"2026-12-02T00:00:00Z",
    "ponds":[[1,\{"stock":\{"water":13000,"salt":42000}}]],
    "opening":\{"water_kl":10000,"salt_kg":40000},
    "wells":\{"water_kl":2000,"salt_kg":2000},
    "rain":1000}')
  """

test "the first release's checkpoints aren't believed" {
  after_upgrade(first_release, [old_opening, old_checkpoint], () => {
    balance = admin().get("/balance")
    expect held(balance, 0) == load(12_000, 42_000)
    expect balance.json_at("opening") == load(9_000, 40_000)
  })
}

test "a copy of the first release that's still running can't save a checkpoint or an opening" {
  after_upgrade(first_release, [old_opening], () => {
    expect run_sql(
      "insert into checkpoint (at, stage, id, books) values (now(), 0, 1, '\{}')"
    ) fails error.Error { .. }

    expect admin().post("/records/2/void", `{"reason":"To enter it again"}`).status() == 204
    expect enter_opening_again(stage: 0) fails error.Error { .. }
    enter_opening_again(stage: -1)
  })
}

fn enter_opening_again(stage: Int) {
  run_sql("""
    insert into record (at, stage, entry, event, pond_ids, recorded_by)
    select at, {stage}, entry, event, pond_ids, recorded_by from record where id = 2
    """)
}

// An opening after these shows them as lost, which doubles what the books have to count.
const old_floods: Sql = """
  insert into record (at, stage, entry, event, pond_ids, recorded_by)
  select '2026-12-01Z', 0, flow, flow, array[1], 1
  from generate_series(1, 20),
    jsonb_build_object('kind', 'inflow', 'pond_id', 1, 'volume_kl', 1e8, 'salinity_mg_l', 400000) flow
  """

test "old records that are now too much to count can still be voided" {
  after_upgrade(first_release, [old_opening, old_floods], () => {
    expect admin().get("/balance").text_at("code") == "too_large"
    expect admin().post("/records/2/void", `{"reason":"Wrong pond"}`).status() == 204
    expect admin().get("/balance").status() == 200
  })
}

// A pond dries to a crust. It then has 400 rounds of a low level, a sample and a normal level.
const old_crust: Sql = """
  insert into pond (name, surface_m2, catchment_m2, storage)
  values ('A', 10000, 10000, '[\{"level_m":4,"volume_kl":40000}]');
  insert into record (at, stage, entry, event, pond_ids, recorded_by)
  select '2026-09-01Z', 0, flow, flow, array[1], 1
  from jsonb_build_object('kind', 'inflow', 'pond_id', 1, 'volume_kl', 10000, 'salinity_mg_l', 400000) flow;
  insert into record (at, stage, entry, event, pond_ids, recorded_by)
  select at::timestamptz, 0,
    jsonb_build_object('kind', 'evaporation', 'pond_id', 1, 'mm_per_day', mm),
    jsonb_build_object('kind', 'daily_evaporation', 'pond_id', 1, 'volume_kl', mm * 10),
    array[1], 1
  from (values ('2026-09-01Z', 10), ('2026-10-21Z', 0)) rate (at, mm);
  insert into record (at, stage, entry, event, pond_ids, recorded_by)
  select timestamptz '2026-12-01Z' + (3 * n + hours) * interval '1 hour', stage,
    entry::jsonb || '\{"pond_id":1}', event::jsonb || '\{"pond_id":1}', array[1], 1
  from generate_series(0, 399) n, (values
    (0, 2, '\{"kind":"level","level_m":0.495}', '\{"kind":"level","volume_kl":4950}'),
    (1, 3, '\{"kind":"sample","salinity_mg_l":320000}', '\{"kind":"sample","salinity_mg_l":320000}'),
    (2, 2, '\{"kind":"level","level_m":0.5}', '\{"kind":"level","volume_kl":5000}')
  ) reading (hours, stage, entry, event)
  """

// The books after the first round, which gained 20,000 kg. The first release's table has no column
// for the edition, so there it's left out.
const old_crust_checkpoint: Sql = """
  insert into checkpoint
  select saved.* from record, jsonb_populate_record(null::checkpoint, to_jsonb(record) || '\{
    "edition":2,
    "books":\{
      "at":"2026-12-01T02:00:00Z",
      "ponds":[[1,\{"stock":\{"water":5000,"salt":4020000,"unexplained":\{"salt_kg":-20000}}}]],
      "wells":\{"water_kl":10000,"salt_kg":4000000},
      "evaporated":5000}}') saved
  where record.at = '2026-12-01T02:00Z'
  """

test "salt that either earlier release added to a crusted pond is gone after an upgrade" {
  after_upgrade(each(first_release, second_release), [old_crust, old_crust_checkpoint], () => {
    expect_balance(load(5_000, 4_000_000), unexplained: load(0, 0))
    expect test_db.rows("select id from checkpoint").size == 2
  })
}

test "a copy of a later release that's still running can't save a checkpoint either" {
  (release, edition) = each(
    (second_release, 2),
    (fourth_release, 3),
    (fifth_release, 4),
    (sixth_release, 5),
    (seventh_release, 6),
  )
  after_upgrade(release, [old_crust], () => {
    expect save_checkpoint(edition) fails error.Error { .. }
    save_checkpoint(edition: 7)
  })
}

fn save_checkpoint(edition: Int) {
  run_sql("insert into checkpoint values (now(), 0, 1, '\{}', {edition}, '')")
}

// Pond A was sampled while it read dry. B had a drop of rain, a level and a release, and C has no
// records. The checkpoint is of all that, and doubts nothing.
const old_readings: Sql = """
  insert into pond (name, surface_m2, catchment_m2, storage)
  select name, 10000, 10000, '[\{"level_m":4,"volume_kl":40000}]'
  from unnest(array['A', 'B', 'C']) name;
  insert into outlet (name, salinity_limit_mg_l) values ('Farm', 650);
  insert into record (at, stage, entry, event, pond_ids, recorded_by)
  select timestamptz '2026-12-01Z' + days * interval '1 day', stage,
    fields::jsonb || pond, fields::jsonb || pond, array[pond_id], 1
  from (values
    (0, -1, 1, '\{"kind":"opening","level_m":3.9,"volume_kl":39000,"salinity_mg_l":600}'),
    (1, 2, 1, '\{"kind":"level","level_m":0,"volume_kl":0}'),
    (2, 3, 1, '\{"kind":"sample","salinity_mg_l":5000}'),
    (3, 2, 1, '\{"kind":"level","level_m":3.9,"volume_kl":39000}'),
    (4, 0, 2, '\{"kind":"rain","rain_mm":0.1,"volume_kl":1}'),
    (5, 2, 2, '\{"kind":"level","level_m":3.9,"volume_kl":39000}'),
    (6, 1, 2, '\{"kind":"release","outlet_id":1,"volume_kl":500}')
  ) reading (days, stage, pond_id, fields), jsonb_build_object('pond_id', pond_id) pond;
  insert into checkpoint
  select saved.* from record, jsonb_populate_record(null::checkpoint, to_jsonb(record) || '\{
    "edition":3,
    "books":\{
      "at":"2026-12-07T00:00:00Z",
      "ponds":[
        [1,\{"stock":\{"water":39000,"salt":23400}}],
        [2,\{"stock":\{"water":38500,"unexplained":\{"water_kl":-38999}}}]],
      "rain":1,
      "released":[[1,\{"water_kl":500}]],
      "opening":\{"water_kl":39000,"salt_kg":23400}}}') saved
  order by record.at desc limit 1
  """

test "what an earlier release took on trust is doubted after an upgrade" {
  after_upgrade(each(first_release, third_release, fourth_release), [old_readings], () => {
    expect held(admin().get("/balance"), 0) == load(39_000, 23_400) and needs_sample(0)
    expect held(admin().get("/balance"), 1) == load(38_500, 0) and needs_sample(1)
    expect needs_levels() == [false, false, true] and farm_shows() == "500 0 500"
  })
}

test "a token that an earlier release gave the first admin is unknown" {
  old_token: Sql = "update account set token_hash = sha256('an old token') where id = 1"
  after_upgrade(third_release, [old_token], () => {
    expect with_token("old", "an old token").get("/site").status() == 401
  })
}

// ## An uneven field
// The proofs take the site as it's loaded, so these tests give each part of it figures of its own.

fn creek_body(limit: Int) -> Text { "\{\"name\":\"Creek\",\"salinity_limit_mg_l\":{limit}}" }

// ## What nobody has measured

const to_farm: Str = `"outlet_id":1`

fn needs_sample(index: Int) -> Bool {
  admin().get("/balance").json_at("ponds.{index}.needs_sample") == "true"
}

const big_storm: Str = `{"rain_mm":300,"hours":48}`

fn needs_levels() -> List<Bool> {
  plan = admin().post("/plan", big_storm)
  [0, 1, 2].map(at => plan.json_at("ponds.{at}.needs_level") == "true")
}

fn release(kl: Int) -> Text { "\"kind\":\"release\",{to_farm},\"volume_kl\":{kl}" }

// The farm's water, its salt and its `unsampled_kl`.
fn farm_shows(query: Str = "") -> Text {
  balance = admin().get("/balance{query}")
  ["water_kl", "salt_kg", "unsampled_kl"]
    .map(name => balance.json_at("outlets.0.{name}").without_trailing_zeros())
    .join(" ")
}

// ## Accuracy

fn accuracy_of(index: Int) -> Text { admin().get("/site").json_at("ponds.{index}.accuracy") }

const default_accuracy: Str =
  `{"level_mm":10,"meter_percent":2,"rain_percent":10,"evaporation_percent":20,"sample_percent":5}`

test "a pond that an earlier release saved has the default accuracy" {
  after_upgrade(fifth_release, [old_crust], () => expect accuracy_of(0) == default_accuracy)
}

// ## Leaks

// The values of a pond's `water` or `salt`, with times in December as the day of the month.
fn finding(pond_id: Int, part: Str, query: Str = "") -> Text {
  report = json.parse(admin().get("/leaks{query}").body)
  for pond in report.at("ponds").items() {
    if pond.at("pond_id").int() != pond_id { continue }
    if not pond.entries().any(member => member.name == part) { return "none" }
    return pond.at(part)
      .entries()
      .map(member => {
        member.value.json()
          .replace("2026-12-", "")
          .replace("T00:00:00.000Z", "")
          .replace(`"`, "")
          .without_trailing_zeros()
      })
      .join(" ")
  }

  panic("every pond is listed")
}

// The release's own checkpoint has no logbook.
test "the leaks cover the records that an earlier release saved" {
  checkpoint: Sql = "insert into checkpoint select at, stage, id, '\{}', 4 from record where id = 9"
  after_upgrade(fifth_release, [old_crust, checkpoint], () => {
    expect finding(1, "water", "?to=2026-12-11T01:00:00Z") == "01 11 0 200 within 0"
    expect finding(1, "water", "?from={in_2026("12-11")}&to=2026-12-21T01:00:00Z")
      == "10T23:00:00Z 21 50 200 within 0.49"
  })
}

// ## Hauls

fn haul(kg: Int) -> Text { "\"kind\":\"haul\",\"outlet_id\":1,\"salt_kg\":{kg}" }

fn figures(part: Str, names: [Str], query: Str = "") -> Text {
  balance = admin().get("/balance{query}")
  names.map(name => balance.json_at("{part}.{name}").without_trailing_zeros()).join(" ")
}

fn landfill_shows(query: Str = "") -> Text {
  figures("outlets.0", ["water_kl", "salt_kg", "hauled_kg"], query)
}

fn pond_shows() -> Text {
  figures("ponds.0", ["water_kl", "salt_kg", "solid_salt_kg", "salinity_mg_l"])
}

test "the last release's records give the same books, and its crusts can be hauled" {
  after_upgrade(sixth_release, [old_crust], () => {
    build("/outlets", creek_body(0))
    expect_balance(load(5_000, 4_000_000), unexplained: load(0, 0))
    expect landfill_shows() == "0 0 0"

    _ = enter("11-01", haul(150_000))
    expect_balance(load(5_000, 3_850_000), unexplained: load(0, 0))
    expect landfill_shows() == "0 150000 150000"
  })
}

// ## Water that can't be vouched for

// The checkpoint is of all four records, and doubts nothing.
const old_refill: Sql = """
  insert into pond (name, surface_m2, catchment_m2, storage)
  values ('A', 10000, 10000, '[\{"level_m":4,"volume_kl":40000}]');
  insert into outlet (name, salinity_limit_mg_l) values ('Landfill', 400000);
  insert into record (at, stage, entry, event, pond_ids, recorded_by)
  select timestamptz '2026-12-01Z' + days * interval '1 day', stage,
    fields::jsonb || '\{"pond_id":1}', fields::jsonb || '\{"pond_id":1}', array[1], 1
  from (values
    (0, -1, '\{"kind":"opening","level_m":3.9,"volume_kl":39000,"salinity_mg_l":4500}'),
    (1, 2, '\{"kind":"level","level_m":0,"volume_kl":0}'),
    (2, 1, '\{"kind":"haul","outlet_id":1,"salt_kg":175500}'),
    (3, 2, '\{"kind":"level","level_m":3.9,"volume_kl":39000}')
  ) reading (days, stage, fields);
  insert into checkpoint values ('2026-12-04Z', 2, 4, '\{
    "at":"2026-12-04T00:00:00Z",
    "ponds":[[1,\{"stock":\{"water":39000,"needs_level":false}}]],
    "released":[[1,\{"salt_kg":175500,"hauled_kg":175500}]],
    "opening":\{"water_kl":39000,"salt_kg":175500}}', 6, '')
  """

test "water that came back after a haul under the last release needs a sample too" {
  after_upgrade(seventh_release, [old_refill], () => {
    expect pond_shows() == "39000 0 0 0" and needs_sample(0)
  })
}

// ## Irrigation ponds
