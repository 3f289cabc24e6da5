// These tests run the real server beside an empty database, on a simulated network and clock.
import error
import json
import sql
import tasks
import server/db { Schema }
import server/scenarios {
  Reply, TestClient, anonymous, as_user, becomes_true, day, kill, start, wait,
}
import server/test_db
import ./units { Kilolitres }

with main

fn with_server(scene: fn()) { run_after(database.Migrations.steps, [], scene) }

fn with_token(name: Str, token: Str) -> TestClient {
  as_user(name).with_header("authorization", "Bearer {token}")
}

fn admin() -> TestClient { with_token("admin", admin_token) }

fn add_person(name: Str, role: Str) -> TestClient {
  body = json.object().text("name", name).text("role", role).finish()
  id = admin().post("/accounts", body).int_at("id")
  with_token(name, admin().post("/accounts/{id}/token", "").text_at("token"))
}

// One hectare with upright sides, so a millimetre is 10 kL. It's full at 10,000 kL.
fn pond_body(name: Str) -> Text {
  `{"name":"NAME","surface_m2":10000,"catchment_m2":10000,`.replace("NAME", name)
    + `"storage":[{"level_m":1,"volume_kl":10000}]}`
}

// Ponds 1, 2 and 3 are the plant's feed, clean water and brine. The clean water goes to a farm.
fn build_field() {
  for name in ["Feed", "Clean", "Brine"] { build("/ponds", pond_body(name)) }
  build("/outlets", `{"name":"Farm","salinity_limit_mg_l":1000}`)
  build("/pipes", `{"name":"To the farm","pond_id":2,"outlet_id":1,"kl_per_hour":100}`)
  build(
    "/plants",
    `{"name":"Osmosis","feed_pond_id":1,"clean_pond_id":2,"brine_pond_id":3,`
      + `"kl_per_hour":100,"recovery_percent":80,"rejection_percent":98}`,
  )
}

fn build(path: Str, body: Str) { expect admin().post(path, body).status() == 201 }

// ## Records

// Builds the field, and gives the scene an operator. The clock starts on 2027-03-01.
fn with_field(scene: fn(TestClient)) {
  with_server(() => {
    build_field()
    scene(add_person("ann", "operator"))
  })
}

fn post_record(client: TestClient, day_of_february: Int, fields: Str) -> Reply {
  client.post("/records", "\{\"at\":\"{february(day_of_february)}\",{fields}}")
}

fn record(client: TestClient, day_of_february: Int, fields: Str) {
  expect post_record(client, day_of_february, fields).status() == 201
}

fn february(day_of_month: Int) -> Text { "2027-02-{day_of_month.zero_pad(2)}T00:00:00Z" }

const well_water: Str = `"kind":"inflow","pond_id":1,"volume_kl":1000,"salinity_mg_l":4000`

// ## Reports

fn load(water_kl: Int, salt_kg: Int) -> Text {
  "\{\"water_kl\":{water_kl}.000,\"salt_kg\":{salt_kg}.000000}"
}

// The comments have the figures, worked out by hand.
const month: List<(Int, Text)> = [
  (1, `"kind":"opening","pond_id":1,"level_m":0.4,"salinity_mg_l":4000`),  // 4,000 kL, 16 t
  (1, `"kind":"inflow","pond_id":1,"volume_kl":1000,"salinity_mg_l":4000`),
  (1, `"kind":"evaporation","pond_id":1,"mm_per_day":10`),
  (11, `"kind":"evaporation","pond_id":1,"mm_per_day":0`),                 // 4,000 kL at 5,000 mg/L
  (12, `"kind":"treatment","plant_id":1,"feed_kl":2500,"clean_kl":2000`),  // 200 kg gets through.
  (13, `"kind":"release","pond_id":2,"outlet_id":1,"volume_kl":1500`),
  (14, `"kind":"transfer","pond_id":1,"to_pond_id":3,"volume_kl":340`),  // 1,700 kg
  (15, `"kind":"rain","pond_id":3,"rain_mm":16`),  // The brine is 1,000 kL at 14,000 mg/L.
  (20, `"kind":"level","pond_id":3,"level_m":0.09`),  // A tenth of it has leaked.
  (20, `"kind":"sample","pond_id":3,"salinity_mg_l":14000`),
]

// ## Openings

fn in_2026(month_and_day: Str) -> Text { "2026-{month_and_day}T00:00:00Z" }

// Adds a record of pond 1.
fn enter(month_and_day: Str, fields: Str) -> Reply {
  reply = admin().post("/records", "\{\"at\":\"{in_2026(month_and_day)}\",\"pond_id\":1,{fields}}")
  expect reply.status() == 201
  reply
}

fn held(balance: Reply, index: Int) -> Text {
  (water, salt) =
    (balance.json_at("ponds.{index}.water_kl"), balance.json_at("ponds.{index}.salt_kg"))
  "\{\"water_kl\":{water},\"salt_kg\":{salt}}"
}

// ## Samples

fn level(metres: Str) -> Text { `"kind":"level","level_m":` + metres }

fn expect_balance(in_pond: Str, unexplained: Str) {
  balance = admin().get("/balance")
  expect held(balance, 0) == in_pond
  expect balance.json_at("unexplained") == unexplained
  expect balance.json_at("ponds.0.needs_sample") == "false"
}

// ## Checkpoints

fn run_sql(statement: sql.Statement) {
  with db.Pool = db.new_pool(), db.Db = test_db.of_scene() {
    db.transaction(tx => tx.execute(statement))
  }
}

// Adds a small inflow to the feed pond every 20 minutes, through most of February.
fn add_long_history() {
  run_sql("""
    insert into record (at, stage, entry, event, pond_ids, recorded_by)
    select timestamptz '2027-02-01Z' + n * interval '20 minutes', 0, flow, flow, array[1], 1
    from generate_series(1, 1600) n,
      jsonb_build_object('kind', 'inflow', 'pond_id', 1, 'volume_kl', 1, 'salinity_mg_l', 1000) flow
    """)
}

fn balances() -> List<Text> {
  [5, 10, 16, 28].map(on_day => admin().get("/balance?at={february(on_day)}").body)
}

fn leak_reports() -> List<Text> {
  [(1, 10), (1, 28), (10, 28), (24, 28)].map(((from, to)) => {
    admin().get("/leaks?from={february(from)}&to={february(to)}").body
  })
}

fn expect_checkpoints_change_nothing() {
  expect test_db.rows("select id from checkpoint").size == 3
  with_checkpoints = balances() + leak_reports()
  run_sql("delete from checkpoint")
  expect balances() + leak_reports() == with_checkpoints
}

test "a late record or a void leaves no stale checkpoint" {
  voids = each(false, true)
  with_field(ann => {
    add_long_history()
    for (on_day, fields) in month { record(ann, on_day, fields) }
    record(ann, 9, `"kind":"level","pond_id":1,"level_m":0.3`)
    record(ann, 25, `"kind":"level","pond_id":1,"level_m":0.6`)
    record(ann, 8, `"kind":"sample","pond_id":1,"salinity_mg_l":9000`)
    record(ann, 6, `"kind":"haul","pond_id":1,"outlet_id":1,"salt_kg":700`)
    if voids {
      [[some(id)]] = test_db.rows("select min(id) from checkpoint") else panic("there are three")
      expect ann.post("/records/{id}/void", `{"reason":"Meter fault"}`).status() == 204
    }

    expect_checkpoints_change_nothing()
  })
}

test "the server makes any checkpoints that are missing before it serves" {
  kept = each(0, 1, 3)
  with_field(ann => {
    add_long_history()
    record(ann, 1, well_water)
    run_sql("delete from checkpoint where id > {500 * kept}")
    kill()
    start([])
    expect_checkpoints_change_nothing()
  })
}

test "operators who record at the same time are all counted" {
  with_field(ann => {
    add_long_history()
    statuses = tasks.map_index(6, i => post_record(ann, 1 + 4 * i, well_water).status())
    expect statuses.all(status => status == 201)
    expect ann.get("/balance").json_at("wells") == load(7_600, 25_600)
    expect_checkpoints_change_nothing()
  })
}

// ## Upgrades

// How many migrations each release had.
const first_release = 13
const second_release = 18
const third_release = 19
const fourth_release = 20
const fifth_release = 21
const sixth_release = 23
const seventh_release = 24

// The first release gave an opening the same stage as an inflow.
const old_opening: Sql = """
  insert into pond (name, surface_m2, catchment_m2, storage)
  values ('A', 10000, 10000, '[\{"level_m":4,"volume_kl":40000}]');
  insert into record (at, stage, entry, event, pond_ids, recorded_by)
  select '2026-12-02Z', 0, flow, flow, array[1], 1
  from cast('\{"kind":"inflow","pond_id":1,"volume_kl":2000,"salinity_mg_l":1000}' as jsonb) flow;
  insert into record (at, stage, entry, event, pond_ids, recorded_by) values (
    '2026-12-02Z', 0,
    '\{"kind":"opening","pond_id":1,"level_m":1,"salinity_mg_l":4000}',
    '\{"kind":"opening","pond_id":1,"volume_kl":10000,"salinity_mg_l":4000}',
    array[1], 1)
  """

// Starts the server on a database that an earlier release left with these rows.
fn after_upgrade(release: Size, inserts: [Sql], scene: fn()) {
  test_db.run(main, database.Migrations.steps[..release], inserts: inserts, scene)
}

test "an opening that the first release saved comes first in its moment" {
  after_upgrade(first_release, [old_opening], () => {
    expect admin().get("/records").text_at("items.0.kind") == "opening"
    balance = admin().get("/balance")
    expect held(balance, 0) == load(12_000, 42_000)
    expect balance.json_at("opening") == load(10_000, 40_000)
  })
}

// Rain from before the opening, and a checkpoint that has the opening on top of it.
const old_checkpoint: Sql = """
  insert into record (at, stage, entry, event, pond_ids, recorded_by) values (
    '2026-12-01Z', 0,
    '\{"kind":"rain","pond_id":1,"rain_mm":100}',
    '\{"kind":"rain","pond_id":1,"volume_kl":1000}',
    array[1], 1);
  insert into checkpoint values ('2026-12-02Z', 0, 2, '\{
    "at":"2026-12-02T00:00:00Z",
    "ponds":[[1,\{"stock":\{"water":13000,"salt":42000}}]],
    "opening":\{"water_kl":10000,"salt_kg":40000},
    "wells":\{"water_kl":2000,"salt_kg":2000},
    "rain":1000}')
  """

test "the first release's checkpoints aren't believed" {
  after_upgrade(first_release, [old_opening, old_checkpoint], () => {
    balance = admin().get("/balance")
    expect held(balance, 0) == load(12_000, 42_000)
    expect balance.json_at("opening") == load(9_000, 40_000)
  })
}

test "a copy of the first release that's still running can't save a checkpoint or an opening" {
  after_upgrade(first_release, [old_opening], () => {
    expect run_sql(
      "insert into checkpoint (at, stage, id, books) values (now(), 0, 1, '\{}')"
    ) fails error.Error { .. }

    expect admin().post("/records/2/void", `{"reason":"To enter it again"}`).status() == 204
    expect enter_opening_again(stage: 0) fails error.Error { .. }
    enter_opening_again(stage: -1)
  })
}

fn enter_opening_again(stage: Int) {
  run_sql("""
    insert into record (at, stage, entry, event, pond_ids, recorded_by)
    select at, {stage}, entry, event, pond_ids, recorded_by from record where id = 2
    """)
}

// An opening after these shows them as lost, which doubles what the books have to count.
const old_floods: Sql = """
  insert into record (at, stage, entry, event, pond_ids, recorded_by)
  select '2026-12-01Z', 0, flow, flow, array[1], 1
  from generate_series(1, 20),
    jsonb_build_object('kind', 'inflow', 'pond_id', 1, 'volume_kl', 1e8, 'salinity_mg_l', 400000) flow
  """

test "old records that are now too much to count can still be voided" {
  after_upgrade(first_release, [old_opening, old_floods], () => {
    expect admin().get("/balance").text_at("code") == "too_large"
    expect admin().post("/records/2/void", `{"reason":"Wrong pond"}`).status() == 204
    expect admin().get("/balance").status() == 200
  })
}

// A pond dries to a crust. It then has 400 rounds of a low level, a sample and a normal level.
const old_crust: Sql = """
  insert into pond (name, surface_m2, catchment_m2, storage)
  values ('A', 10000, 10000, '[\{"level_m":4,"volume_kl":40000}]');
  insert into record (at, stage, entry, event, pond_ids, recorded_by)
  select '2026-09-01Z', 0, flow, flow, array[1], 1
  from jsonb_build_object('kind', 'inflow', 'pond_id', 1, 'volume_kl', 10000, 'salinity_mg_l', 400000) flow;
  insert into record (at, stage, entry, event, pond_ids, recorded_by)
  select at::timestamptz, 0,
    jsonb_build_object('kind', 'evaporation', 'pond_id', 1, 'mm_per_day', mm),
    jsonb_build_object('kind', 'daily_evaporation', 'pond_id', 1, 'volume_kl', mm * 10),
    array[1], 1
  from (values ('2026-09-01Z', 10), ('2026-10-21Z', 0)) rate (at, mm);
  insert into record (at, stage, entry, event, pond_ids, recorded_by)
  select timestamptz '2026-12-01Z' + (3 * n + hours) * interval '1 hour', stage,
    entry::jsonb || '\{"pond_id":1}', event::jsonb || '\{"pond_id":1}', array[1], 1
  from generate_series(0, 399) n, (values
    (0, 2, '\{"kind":"level","level_m":0.495}', '\{"kind":"level","volume_kl":4950}'),
    (1, 3, '\{"kind":"sample","salinity_mg_l":320000}', '\{"kind":"sample","salinity_mg_l":320000}'),
    (2, 2, '\{"kind":"level","level_m":0.5}', '\{"kind":"level","volume_kl":5000}')
  ) reading (hours, stage, entry, event)
  """

// The books after the first round, which gained 20,000 kg. The first release's table has no column
// for the edition, so there it's left out.
const old_crust_checkpoint: Sql = """
  insert into checkpoint
  select saved.* from record, jsonb_populate_record(null::checkpoint, to_jsonb(record) || '\{
    "edition":2,
    "books":\{
      "at":"2026-12-01T02:00:00Z",
      "ponds":[[1,\{"stock":\{"water":5000,"salt":4020000,"unexplained":\{"salt_kg":-20000}}}]],
      "wells":\{"water_kl":10000,"salt_kg":4000000},
      "evaporated":5000}}') saved
  where record.at = '2026-12-01T02:00Z'
  """

test "salt that either earlier release added to a crusted pond is gone after an upgrade" {
  after_upgrade(each(first_release, second_release), [old_crust, old_crust_checkpoint], () => {
    expect_balance(load(5_000, 4_000_000), unexplained: load(0, 0))
    expect test_db.rows("select id from checkpoint").size == 2
  })
}

test "a copy of a later release that's still running can't save a checkpoint either" {
  (release, edition) = each(
    (second_release, 2),
    (fourth_release, 3),
    (fifth_release, 4),
    (sixth_release, 5),
    (seventh_release, 6),
  )
  after_upgrade(release, [old_crust], () => {
    expect save_checkpoint(edition) fails error.Error { .. }
    save_checkpoint(edition: 7)
  })
}

fn save_checkpoint(edition: Int) {
  run_sql("insert into checkpoint values (now(), 0, 1, '\{}', {edition}, '')")
}

// Pond A was sampled while it read dry. B had a drop of rain, a level and a release, and C has no
// records. The checkpoint is of all that, and doubts nothing.
const old_readings: Sql = """
  insert into pond (name, surface_m2, catchment_m2, storage)
  select name, 10000, 10000, '[\{"level_m":4,"volume_kl":40000}]'
  from unnest(array['A', 'B', 'C']) name;
  insert into outlet (name, salinity_limit_mg_l) values ('Farm', 650);
  insert into record (at, stage, entry, event, pond_ids, recorded_by)
  select timestamptz '2026-12-01Z' + days * interval '1 day', stage,
    fields::jsonb || pond, fields::jsonb || pond, array[pond_id], 1
  from (values
    (0, -1, 1, '\{"kind":"opening","level_m":3.9,"volume_kl":39000,"salinity_mg_l":600}'),
    (1, 2, 1, '\{"kind":"level","level_m":0,"volume_kl":0}'),
    (2, 3, 1, '\{"kind":"sample","salinity_mg_l":5000}'),
    (3, 2, 1, '\{"kind":"level","level_m":3.9,"volume_kl":39000}'),
    (4, 0, 2, '\{"kind":"rain","rain_mm":0.1,"volume_kl":1}'),
    (5, 2, 2, '\{"kind":"level","level_m":3.9,"volume_kl":39000}'),
    (6, 1, 2, '\{"kind":"release","outlet_id":1,"volume_kl":500}')
  ) reading (days, stage, pond_id, fields), jsonb_build_object('pond_id', pond_id) pond;
  insert into checkpoint
  select saved.* from record, jsonb_populate_record(null::checkpoint, to_jsonb(record) || '\{
    "edition":3,
    "books":\{
      "at":"2026-12-07T00:00:00Z",
      "ponds":[
        [1,\{"stock":\{"water":39000,"salt":23400}}],
        [2,\{"stock":\{"water":38500,"unexplained":\{"water_kl":-38999}}}]],
      "rain":1,
      "released":[[1,\{"water_kl":500}]],
      "opening":\{"water_kl":39000,"salt_kg":23400}}}') saved
  order by record.at desc limit 1
  """

test "what an earlier release took on trust is doubted after an upgrade" {
  after_upgrade(each(first_release, third_release, fourth_release), [old_readings], () => {
    expect held(admin().get("/balance"), 0) == load(39_000, 23_400) and needs_sample(0)
    expect held(admin().get("/balance"), 1) == load(38_500, 0) and needs_sample(1)
    expect needs_levels() == [false, false, true] and farm_shows() == "500 0 500"
  })
}

test "a token that an earlier release gave the first admin is unknown" {
  old_token: Sql = "update account set token_hash = sha256('an old token') where id = 1"
  after_upgrade(third_release, [old_token], () => {
    expect with_token("old", "an old token").get("/site").status() == 401
  })
}

// ## Plans

const nearly_full: Str = `"kind":"opening","pond_id":1,"level_m":0.95,"salinity_mg_l":4000`
const storm: Str = `{"rain_mm":100,"hours":24}`

fn open_empty(client: TestClient, pond_id: Int) {
  record(client, 1, "\"pond_id\":{pond_id},{opening("0", 0)}")
}

test "a plan that's carried out leaves room for the storm" {
  with_field(ann => {
    open_empty(ann, 3)
    record(ann, 1, nearly_full)
    record(ann, 1, `"kind":"opening","pond_id":2,"level_m":0.9,"salinity_mg_l":80`)
    plan = add_person("eve", "environmental").post("/plan", storm)
    expect plan.json_at("leaves_room") == "true" and plan.int_at("runs.size") == 2
    expect plan.json_at("ponds.0.room_without_plan_kl") == "-500.000"
    expect plan.json_at("runs.0")
      == `{"name":"To the farm","pipe_id":1,"start_hour":0,"end_hour":4,`
        + `"kl_per_hour":100.000,"volume_kl":400.000,"salinity_mg_l":80}`
    expect plan.json_at("runs.1")
      == `{"name":"Osmosis","plant_id":1,"start_hour":1,"end_hour":6,`
        + `"kl_per_hour":100.000,"volume_kl":500.000,"salinity_mg_l":4000}`

    record(ann, 2, `"kind":"release","pond_id":2,"outlet_id":1,"volume_kl":400`)
    record(ann, 2, `"kind":"treatment","plant_id":1,"feed_kl":500,"clean_kl":400`)
    for id in 1..=3 {
      record(ann, 3, `"kind":"rain","rain_mm":100,"pond_id":` + "{id}")
    }

    balance = ann.get("/balance")
    expect [0, 1, 2].map(at => balance.json_at("ponds.{at}.room_kl"))
      == ["0.000", "0.000", "8900.000"]
  })
}

test "a salty sample stops a planned release" {
  with_field(ann => {
    record(ann, 1, `"kind":"opening","pond_id":2,"level_m":0.95,"salinity_mg_l":80`)
    expect ann.post("/plan", storm).int_at("runs.size") == 1
    record(ann, 2, `"kind":"sample","pond_id":2,"salinity_mg_l":1001`)
    plan = ann.post("/plan", storm)
    expect plan.int_at("runs.size") == 0 and plan.json_at("leaves_room") == "false"
    expect plan.json_at("spill_kl") == "500.000"
  })
}

fn with_wells(pond_id: Int, count: Int) -> Text {
  well = `{"kl_per_hour":100000,"salinity_mg_l":400000,"pond_id":` + "{pond_id}}"
  `{"rain_mm":5000,"hours":336,"wells":[` + List.filled(count, well).join(",") + "]}"
}

test "a forecast's wells have to fit the site and the books" {
  with_field(ann => {
    expect ann.post("/plan", with_wells(9, 1)).text_at("code") == "no_such_pond"
    expect ann.post("/plan", with_wells(1, 74)).status() == 200
    expect ann.post("/plan", with_wells(1, 75)).text_at("code") == "too_large"
  })
}

test "evaporation since the last record counts against a release" {
  with_field(ann => {
    flood = `{"rain_mm":300,"hours":1}`
    record(ann, 1, `"kind":"opening","pond_id":2,"level_m":1,"salinity_mg_l":900`)
    expect ann.post("/plan", flood).int_at("runs.size") == 1

    // By now that has taken 1,419 of its 10,000 kL.
    record(ann, 1, `"kind":"evaporation","pond_id":2,"mm_per_day":5`)
    expect ann.get("/balance").int_at("ponds.1.salinity_mg_l") == 1_049
    expect ann.post("/plan", flood).int_at("runs.size") == 0
  })
}

// The pond stays at 10,000 kL, so its salinity is 2,000 * (1 - exp(-hours / 20)). That's 956 after
// 13 hours, and 1,007 after 14.
test "a release stops before a salty well takes an overflowing pond over the limit" {
  with_field(ann => {
    record(ann, 1, `"kind":"opening","pond_id":2,"level_m":1,"salinity_mg_l":0`)
    well = `{"pond_id":2,"kl_per_hour":500,"salinity_mg_l":2000}`
    plan = ann.post("/plan", `{"rain_mm":100,"hours":24,"wells":[` + well + "]}")
    expect plan.int_at("runs.size") == 1
    expect plan.int_at("runs.0.end_hour") == 13 and plan.int_at("runs.0.salinity_mg_l") == 956
  })
}

// The plant waits eleven hours for the clean pond to have room for the rain and more. By then the
// wells have brought 550 kL to a pond with space for 100.
test "a plan reports what the wells spill before a pump can start" {
  with_field(ann => {
    open_empty(ann, 3)
    record(ann, 1, `"kind":"opening","pond_id":1,"level_m":0.99,"salinity_mg_l":4500`)
    record(ann, 1, `"kind":"opening","pond_id":2,"level_m":1,"salinity_mg_l":90`)
    well = `{"pond_id":1,"kl_per_hour":50,"salinity_mg_l":4500}`
    plan = ann.post("/plan", `{"rain_mm":100,"hours":48,"wells":[` + well + "]}")
    expect plan.text_at("runs.1.name") == "Osmosis" and plan.int_at("runs.1.start_hour") == 11
    expect plan.json_at("leaves_room") == "false" and plan.json_at("spill_kl") == "450.000"
    expect plan.json_at("ponds.0.room_kl") == "-450.000"
  })
}

// ## An uneven field
// The proofs take the site as it's loaded, so these tests give each part of it figures of its own.

fn creek_body(limit: Int) -> Text { "\{\"name\":\"Creek\",\"salinity_limit_mg_l\":{limit}}" }

// Adds pond 4, with outlet 2 and plant 2. A millimetre of rain is 30 kL, and of evaporation 20 kL.
fn with_dam(scene: fn(TestClient)) {
  with_field(ann => {
    build(
      "/ponds",
      `{"name":"Dam","surface_m2":20000,"catchment_m2":30000,`
        + `"storage":[{"level_m":2,"volume_kl":50000}]}`,
    )

    build("/outlets", creek_body(200))
    build("/pipes", `{"name":"To the creek","pond_id":4,"outlet_id":2,"kl_per_hour":50}`)
    build(
      "/plants",
      `{"name":"Still","feed_pond_id":4,"clean_pond_id":3,"brine_pond_id":1,`
        + `"kl_per_hour":10,"recovery_percent":50,"rejection_percent":90}`,
    )

    scene(ann)
  })
}

test "the books go by each pond's, plant's and outlet's own figures" {
  with_dam(ann => {
    record(ann, 1, `"kind":"opening","pond_id":4,"level_m":1,"salinity_mg_l":2000`)
    record(ann, 2, `"kind":"rain","pond_id":4,"rain_mm":100`)
    record(ann, 2, `"kind":"evaporation","pond_id":4,"mm_per_day":10`)
    record(ann, 17, `"kind":"evaporation","pond_id":4,"mm_per_day":0`)  // The rain has gone again.
    record(ann, 18, `"kind":"treatment","plant_id":2,"feed_kl":1000,"clean_kl":500`)
    record(ann, 19, `"kind":"release","pond_id":4,"outlet_id":2,"volume_kl":1000`)
    record(ann, 19, `"kind":"release","pond_id":3,"outlet_id":1,"volume_kl":100`)

    balance = ann.get("/balance")
    expect [0, 2, 3].map(at => held(balance, at))
      == [load(500, 1_900), load(400, 80), load(23_000, 46_000)]
    expect [0, 1].map(at => balance.json_at("outlets.{at}.salt_kg")) == ["20.000000", "2000.000000"]
    expect balance.json_at("released") == load(1_100, 2_020)

    // The feed pond loses 380 kg, the dam 2,000 kg, and the brine pond only water.
    for (pond_id, metres) in [(1, "0.04"), (3, "0.02"), (4, "0.88")] {
      record(ann, 20, "\"pond_id\":{pond_id},{level(metres)}")
    }

    record(ann, 20, `"kind":"sample","pond_id":1,"salinity_mg_l":3800`)
    record(ann, 20, `"kind":"sample","pond_id":4,"salinity_mg_l":2000`)
    losses = ann.get("/losses")
    expect [0, 1, 2].map(at => losses.text_at("ponds.{at}.name")) == ["Dam", "Feed", "Brine"]
    expect losses.json_at("total") == load(1_300, 2_380)
  })
}

test "a plan goes by each outlet's own limit as it now stands, and by the latest sample" {
  with_dam(ann => {
    for pond_id in [1, 3] { open_empty(ann, pond_id) }

    // Of the 300 kL that the dam has no room for, its plant can take 60.
    shower = `{"rain_mm":10,"hours":6}`
    record(ann, 1, `"kind":"opening","pond_id":4,"level_m":2,"salinity_mg_l":300`)
    expect ann.post("/plan", shower).json_at("spill_kl") == "240.000"

    expect admin().put("/outlets/2", creek_body(300)).status() == 204
    expect ann.post("/plan", shower).json_at("spill_kl") == "0.000"

    expect ann.post("/records", `{"kind":"sample","pond_id":4,"salinity_mg_l":301}`).status() == 201
    expect ann.post("/plan", shower).json_at("spill_kl") == "240.000"
  })
}

// ## What nobody has measured

const to_farm: Str = `"outlet_id":1`

fn to_pond(id: Int) -> Text { "\"to_pond_id\":{id}" }

fn opening(metres: Str, mg_l: Int) -> Text {
  "\"kind\":\"opening\",\"level_m\":{metres},\"salinity_mg_l\":{mg_l}"
}

fn enter_for(pond_id: Int, month_and_day: Str, fields: Str) {
  build("/records", "\{\"at\":\"{in_2026(month_and_day)}\",\"pond_id\":{pond_id},{fields}}")
}

fn needs_sample(index: Int) -> Bool {
  admin().get("/balance").json_at("ponds.{index}.needs_sample") == "true"
}

const big_storm: Str = `{"rain_mm":300,"hours":48}`

// The kilolitres that each pipe or plant moves, if any, and then the spill.
fn planned(forecast: Str = big_storm) -> Text {
  plan = admin().post("/plan", forecast)
  var moved = Map<Text, Kilolitres>()
  for at in 0..plan.int_at("runs.size") {
    moved.get_or_insert(plan.text_at("runs.{at}.name"), 0) += json.decode<Kilolitres>(
      plan.json_at("runs.{at}.volume_kl")
    )
  }

  moved["Spill"] = json.decode<Kilolitres>(plan.json_at("spill_kl"))
  moved.map((name, kl) => "{name}: {kl.text().without_trailing_zeros()}").join(", ")
}

fn needs_levels() -> List<Bool> {
  plan = admin().post("/plan", big_storm)
  [0, 1, 2].map(at => plan.json_at("ponds.{at}.needs_level") == "true")
}

fn release(kl: Int) -> Text { "\"kind\":\"release\",{to_farm},\"volume_kl\":{kl}" }

// The farm's water, its salt and its `unsampled_kl`.
fn farm_shows(query: Str = "") -> Text {
  balance = admin().get("/balance{query}")
  ["water_kl", "salt_kg", "unsampled_kl"]
    .map(name => balance.json_at("outlets.0.{name}").without_trailing_zeros())
    .join(" ")
}

// ## Accuracy

fn with_accuracy(name: Str, accuracy: Str) -> Text {
  pond_body(name).replace(`1,"volume_kl":10000}]`, `4,"volume_kl":40000}],"accuracy":` + accuracy)
}

fn accuracy_of(index: Int) -> Text { admin().get("/site").json_at("ponds.{index}.accuracy") }

const default_accuracy: Str =
  `{"level_mm":10,"meter_percent":2,"rain_percent":10,"evaporation_percent":20,"sample_percent":5}`

test "a pond that an earlier release saved has the default accuracy" {
  after_upgrade(fifth_release, [old_crust], () => expect accuracy_of(0) == default_accuracy)
}

// ## Leaks

// The values of a pond's `water` or `salt`, with times in December as the day of the month.
fn finding(pond_id: Int, part: Str, query: Str = "") -> Text {
  report = json.parse(admin().get("/leaks{query}").body)
  for pond in report.at("ponds").items() {
    if pond.at("pond_id").int() != pond_id { continue }
    if not pond.entries().any(member => member.name == part) { return "none" }
    return pond.at(part)
      .entries()
      .map(member => {
        member.value.json()
          .replace("2026-12-", "")
          .replace("T00:00:00.000Z", "")
          .replace(`"`, "")
          .without_trailing_zeros()
      })
      .join(" ")
  }

  panic("every pond is listed")
}

// The release's own checkpoint has no logbook.
test "the leaks cover the records that an earlier release saved" {
  checkpoint: Sql = "insert into checkpoint select at, stage, id, '\{}', 4 from record where id = 9"
  after_upgrade(fifth_release, [old_crust, checkpoint], () => {
    expect finding(1, "water", "?to=2026-12-11T01:00:00Z") == "01 11 0 200 within 0"
    expect finding(1, "water", "?from={in_2026("12-11")}&to=2026-12-21T01:00:00Z")
      == "10T23:00:00Z 21 50 200 within 0.49"
  })
}

// ## Hauls

fn haul(kg: Int) -> Text { "\"kind\":\"haul\",\"outlet_id\":1,\"salt_kg\":{kg}" }

fn figures(part: Str, names: [Str], query: Str = "") -> Text {
  balance = admin().get("/balance{query}")
  names.map(name => balance.json_at("{part}.{name}").without_trailing_zeros()).join(" ")
}

fn landfill_shows(query: Str = "") -> Text {
  figures("outlets.0", ["water_kl", "salt_kg", "hauled_kg"], query)
}

fn pond_shows() -> Text {
  figures("ponds.0", ["water_kl", "salt_kg", "solid_salt_kg", "salinity_mg_l"])
}

test "the last release's records give the same books, and its crusts can be hauled" {
  after_upgrade(sixth_release, [old_crust], () => {
    build("/outlets", creek_body(0))
    expect_balance(load(5_000, 4_000_000), unexplained: load(0, 0))
    expect landfill_shows() == "0 0 0"

    _ = enter("11-01", haul(150_000))
    expect_balance(load(5_000, 3_850_000), unexplained: load(0, 0))
    expect landfill_shows() == "0 150000 150000"
  })
}

// ## Water that can't be vouched for

// The field has no ponds yet. Outlet 1 is a landfill, and outlet 2 a farm.
fn with_outlets(scene: fn()) {
  with_server(() => {
    build("/outlets", `{"name":"Landfill","salinity_limit_mg_l":400000}`)
    build("/outlets", `{"name":"Farm","salinity_limit_mg_l":650}`)
    scene()
  })
}

// Adds a deep pond that opens on 1 December, and returns its id.
fn open_pond(name: Str, metres: Str, mg_l: Int) -> Int {
  pond_id = admin().post("/ponds", with_accuracy(name, "\{}")).int_at("id")
  enter_for(pond_id, "12-01", opening(metres, mg_l))
  pond_id
}

const farm: Str = `"outlet_id":2`

fn add_pipe(name: Str, from: Int, to: Str, kl_per_hour: Int = 200) {
  build("/pipes", "\{\"name\":\"{name}\",\"pond_id\":{from},{to},\"kl_per_hour\":{kl_per_hour}}")
}

// The checkpoint is of all four records, and doubts nothing.
const old_refill: Sql = """
  insert into pond (name, surface_m2, catchment_m2, storage)
  values ('A', 10000, 10000, '[\{"level_m":4,"volume_kl":40000}]');
  insert into outlet (name, salinity_limit_mg_l) values ('Landfill', 400000);
  insert into record (at, stage, entry, event, pond_ids, recorded_by)
  select timestamptz '2026-12-01Z' + days * interval '1 day', stage,
    fields::jsonb || '\{"pond_id":1}', fields::jsonb || '\{"pond_id":1}', array[1], 1
  from (values
    (0, -1, '\{"kind":"opening","level_m":3.9,"volume_kl":39000,"salinity_mg_l":4500}'),
    (1, 2, '\{"kind":"level","level_m":0,"volume_kl":0}'),
    (2, 1, '\{"kind":"haul","outlet_id":1,"salt_kg":175500}'),
    (3, 2, '\{"kind":"level","level_m":3.9,"volume_kl":39000}')
  ) reading (days, stage, fields);
  insert into checkpoint values ('2026-12-04Z', 2, 4, '\{
    "at":"2026-12-04T00:00:00Z",
    "ponds":[[1,\{"stock":\{"water":39000,"needs_level":false}}]],
    "released":[[1,\{"salt_kg":175500,"hauled_kg":175500}]],
    "opening":\{"water_kl":39000,"salt_kg":175500}}', 6, '')
  """

test "water that came back after a haul under the last release needs a sample too" {
  after_upgrade(seventh_release, [old_refill], () => {
    expect pond_shows() == "39000 0 0 0" and needs_sample(0)
  })
}

// ## Spills that can be avoided

fn add_pair(name: Str, from: (Str, Int), to_metres: Str, farm_kl_per_hour: Int) {
  salty = open_pond(name, from.0, from.1)
  irrigation = open_pond("After {name}", to_metres, 100)
  add_pipe(name, salty, to_pond(irrigation), 100)
  add_pipe("Farm after {name}", irrigation, farm, farm_kl_per_hour)
}

test "two pairs of ponds that spill nothing alone spill nothing in one field" {
  is_brine_first = each(true, false)
  with_outlets(() => {
    if is_brine_first { add_pair("Brine", ("3.9", 100_000), "3.9", 200) }
    add_pair("Feed", ("4", 4_500), "3.8", 100)
    if not is_brine_first { add_pair("Brine", ("3.9", 100_000), "3.9", 200) }
    expect planned().ends_with("Spill: 0")
  })
}

test "pipes to a farm that can't take a pond's water make no difference" {
  count = each(3, 4, 30)
  with_outlets(() => {
    for (name, metres) in [("A", "0"), ("B", "3.7"), ("C", "3.7"), ("D", "0")] {
      _ = open_pond(name, metres, 0)
    }

    _ = enter("12-02", level("1"))
    _ = enter("12-03", "\"kind\":\"release\",{farm},\"volume_kl\":10000")
    for from in 1..=3 { add_pipe("From {from}", from, to_pond(from + 1), 2_000) }
    for n in 0..count { add_pipe("Farm {n}", 1, farm, 2_000) }
    plan = planned(storm_with_well(1, 1_000, 100))
    expect plan.ends_with("Spill: 0") and not plan.contains("Farm")
  })
}

fn storm_with_well(pond_id: Int, kl_per_hour: Int, mg_l: Int) -> Text {
  well = "\{\"pond_id\":{pond_id},\"kl_per_hour\":{kl_per_hour},\"salinity_mg_l\":{mg_l}}"
  big_storm.replace("}", ",\"wells\":[{well}]}")
}

// ## Irrigation ponds

// Ponds 1, 2 and 3 are Brine, Irrigation and Brine2.
fn with_irrigation(mg_l: Int, scene: fn()) {
  with_outlets(() => {
    _ = open_pond("Brine", "4", 100_000)
    _ = open_pond("Irrigation", "1", mg_l)
    _ = open_pond("Brine2", "1", 100_000)
    scene()
  })
}

test "brine that crosses a sump goes on to the brine pond" {
  (metres, mg_l, moved) = each(("0", 0, 2_630), ("1", 500, 2_730))
  ends = each([("Irrigation", 2), ("Brine2", 3)], [("Brine2", 3), ("Irrigation", 2)])
  with_irrigation(100, () => {
    build(
      "/ponds",
      `{"name":"Sump","surface_m2":100,"catchment_m2":100,"storage":[{"level_m":4,"volume_kl":400}]}`,
    )
    enter_for(4, "12-01", opening(metres, mg_l))
    add_pipe("Sump", 1, to_pond(4))
    for (name, id) in ends { add_pipe(name, 4, to_pond(id)) }
    add_pipe("Farm", 2, farm)
    expect planned() == "Sump: 3000, Brine2: {moved}, Spill: 0"
  })
}

test "brine stays out of an irrigation pond that can't release right now" {
  reason = each("header", "shut", "sample", "over")
  with_irrigation(if reason == "over" { 651 } else { 100 }, () => {
    add_pipe("Irrigation", 1, to_pond(2))
    add_pipe("Brine2", 1, to_pond(3))
    if reason == "header" {
      add_pipe("Header", 2, to_pond(open_pond("Header", "1", 100)))
      add_pipe("Farm", 4, farm)
    } else {
      add_pipe("Farm", 2, farm, if reason == "shut" { 0 } else { 200 })
    }

    if reason == "sample" { enter_for(2, "12-02", level("1.11")) }
    expect planned() == "Brine2: 3000, Spill: 0"
  })
}

test "an irrigation pond gets only the brine that would otherwise spill" {
  with_irrigation(100, () => {
    add_pipe("Irrigation", 1, to_pond(2))
    add_pipe("Brine2", 1, to_pond(3), 25)
    add_pipe("Farm", 2, farm)
    expect planned() == "Irrigation: 1800, Brine2: 1200, Spill: 0"
  })
}

test "water that the forecast's wells make salty stays out of the irrigation pond" {
  with_outlets(() => {
    holding = open_pond("Holding", "3.7", 500)
    add_pipe("Irrigation", holding, to_pond(open_pond("Irrigation", "1", 100)))
    add_pipe("Spare", holding, to_pond(open_pond("Spare", "1", 4_500)))
    add_pipe("Farm", 2, farm)
    expect planned(storm_with_well(holding, 200, 10_000)) == "Spare: 9600, Spill: 0"
  })
}

test "feed water is blended into the clean pond, where brine would spoil it" {
  with_outlets(() => {
    _ = open_pond("Feed", "3.95", 4_500)
    _ = open_pond("Clean", "2", 90)
    _ = open_pond("Brine", "3.7", 40_000)
    build(
      "/plants",
      `{"name":"Osmosis","feed_pond_id":1,"clean_pond_id":2,"brine_pond_id":3,`
        + `"kl_per_hour":200,"recovery_percent":80,"rejection_percent":98}`,
    )

    add_pipe("Farm", 2, farm)
    add_pipe("From Feed", 1, to_pond(2))
    add_pipe("From Brine", 3, to_pond(2))
    expect planned() == "From Feed: 2500, Spill: 0"
  })
}
