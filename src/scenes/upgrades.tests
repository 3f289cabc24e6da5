// The server starts on a database that an earlier release left.
import error
import sql
import server/test_db
import ../database
import ../main
import ./helpers {
  a, accuracy_of, add_outlet, admin, b, december, default_accuracy, expect_balance, farm, finding,
  haul, held, load, needs_sample, november, outlet_shows, plan_flags, pond_shows, record, run_sql,
  void, with_token,
}

with main

// How many migrations each release had.
const first_release = 13
const second_release = 18
const third_release = 19
const fourth_release = 20
const fifth_release = 21
const sixth_release = 23
const seventh_release = 24

// Starts the server on a database that an earlier release left with these rows.
fn after_upgrade(release: Size, inserts: [Sql], scene: fn()) {
  main.run_after(database.Migrations.steps[..release], inserts, scene)
}

// ## Openings

// The first release gave an opening the same stage as an inflow.
const old_opening: Sql = """
  insert into pond (name, surface_m2, catchment_m2, storage)
  values ('A', 10000, 10000, '[\{"level_m":4,"volume_kl":40000}]');
  insert into record (at, stage, entry, event, pond_ids, recorded_by)
  select '2026-12-02Z', 0, flow, flow, array[1], 1
  from cast('\{"kind":"inflow","pond_id":1,"volume_kl":2000,"salinity_mg_l":1000}' as jsonb) flow;
  insert into record (at, stage, entry, event, pond_ids, recorded_by) values (
    '2026-12-02Z', 0,
    '\{"kind":"opening","pond_id":1,"level_m":1,"salinity_mg_l":4000}',
    '\{"kind":"opening","pond_id":1,"volume_kl":10000,"salinity_mg_l":4000}',
    array[1], 1)
  """

test "an opening that the first release saved comes first in its moment" {
  after_upgrade(first_release, [old_opening], () => {
    expect admin().get("/records").text_at("items.0.kind") == "opening"
    expect held(a) == load(12_000, 42_000)
    expect admin().get("/balance").json_at("opening") == load(10_000, 40_000)
  })
}

// Rain from before the opening, and a checkpoint that has the opening on top of it.
const old_checkpoint: Sql = """
  insert into record (at, stage, entry, event, pond_ids, recorded_by) values (
    '2026-12-01Z', 0,
    '\{"kind":"rain","pond_id":1,"rain_mm":100}',
    '\{"kind":"rain","pond_id":1,"volume_kl":1000}',
    array[1], 1);
  insert into checkpoint values ('2026-12-02Z', 0, 2, '\{
    "at":"2026-12-02T00:00:00Z",
    "ponds":[[1,\{"stock":\{"water":13000,"salt":42000}}]],
    "opening":\{"water_kl":10000,"salt_kg":40000},
    "wells":\{"water_kl":2000,"salt_kg":2000},
    "rain":1000}')
  """

test "the first release's checkpoints aren't believed" {
  after_upgrade(first_release, [old_opening, old_checkpoint], () => {
    expect held(a) == load(12_000, 42_000)
    expect admin().get("/balance").json_at("opening") == load(9_000, 40_000)
  })
}

test "a copy of the first release that's still running can't save a checkpoint or an opening" {
  after_upgrade(first_release, [old_opening], () => {
    expect run_sql(
      "insert into checkpoint (at, stage, id, books) values (now(), 0, 1, '\{}')"
    ) fails error.Error { .. }

    void(2)
    expect enter_opening_again(stage: 0) fails error.Error { .. }
    enter_opening_again(stage: -1)
  })
}

fn enter_opening_again(stage: Int) {
  run_sql("""
    insert into record (at, stage, entry, event, pond_ids, recorded_by)
    select at, {stage}, entry, event, pond_ids, recorded_by from record where id = 2
    """)
}

// An opening after these shows them as lost, which doubles what the books have to count.
const old_floods: Sql = """
  insert into record (at, stage, entry, event, pond_ids, recorded_by)
  select '2026-12-01Z', 0, flow, flow, array[1], 1
  from generate_series(1, 20),
    jsonb_build_object('kind', 'inflow', 'pond_id', 1, 'volume_kl', 1e8, 'salinity_mg_l', 400000) flow
  """

test "old records that are now too much to count can still be voided" {
  after_upgrade(first_release, [old_opening, old_floods], () => {
    expect admin().get("/balance").text_at("code") == "too_large"
    void(2)
    expect admin().get("/balance").status() == 200
  })
}

// ## A long history of a crust

// A pond dries to a crust. It then has 400 rounds of a low level, a sample and a normal level.
const old_crust: Sql = """
  insert into pond (name, surface_m2, catchment_m2, storage)
  values ('A', 10000, 10000, '[\{"level_m":4,"volume_kl":40000}]');
  insert into record (at, stage, entry, event, pond_ids, recorded_by)
  select '2026-09-01Z', 0, flow, flow, array[1], 1
  from jsonb_build_object('kind', 'inflow', 'pond_id', 1, 'volume_kl', 10000, 'salinity_mg_l', 400000) flow;
  insert into record (at, stage, entry, event, pond_ids, recorded_by)
  select at::timestamptz, 0,
    jsonb_build_object('kind', 'evaporation', 'pond_id', 1, 'mm_per_day', mm),
    jsonb_build_object('kind', 'daily_evaporation', 'pond_id', 1, 'volume_kl', mm * 10),
    array[1], 1
  from (values ('2026-09-01Z', 10), ('2026-10-21Z', 0)) rate (at, mm);
  insert into record (at, stage, entry, event, pond_ids, recorded_by)
  select timestamptz '2026-12-01Z' + (3 * n + hours) * interval '1 hour', stage,
    entry::jsonb || '\{"pond_id":1}', event::jsonb || '\{"pond_id":1}', array[1], 1
  from generate_series(0, 399) n, (values
    (0, 2, '\{"kind":"level","level_m":0.495}', '\{"kind":"level","volume_kl":4950}'),
    (1, 3, '\{"kind":"sample","salinity_mg_l":320000}', '\{"kind":"sample","salinity_mg_l":320000}'),
    (2, 2, '\{"kind":"level","level_m":0.5}', '\{"kind":"level","volume_kl":5000}')
  ) reading (hours, stage, entry, event)
  """

// The books after the first round, which gained 20,000 kg. The first release's table has no column
// for the edition, so there it's left out.
const old_crust_checkpoint: Sql = """
  insert into checkpoint
  select saved.* from record, jsonb_populate_record(null::checkpoint, to_jsonb(record) || '\{
    "edition":2,
    "books":\{
      "at":"2026-12-01T02:00:00Z",
      "ponds":[[1,\{"stock":\{"water":5000,"salt":4020000,"unexplained":\{"salt_kg":-20000}}}]],
      "wells":\{"water_kl":10000,"salt_kg":4000000},
      "evaporated":5000}}') saved
  where record.at = '2026-12-01T02:00Z'
  """

test "salt that the first or the second release added to a crusted pond is gone after an upgrade" {
  after_upgrade(each(first_release, second_release), [old_crust, old_crust_checkpoint], () => {
    expect_balance(load(5_000, 4_000_000), unexplained: load(0, 0))
    expect test_db.rows("select id from checkpoint").size == 2
  })
}

test "a copy of a later release that's still running can't save a checkpoint either" {
  (release, edition) = each(
    (second_release, 2),
    (fourth_release, 3),
    (fifth_release, 4),
    (sixth_release, 5),
    (seventh_release, 6),
  )
  after_upgrade(release, [old_crust], () => {
    expect save_checkpoint(edition) fails error.Error { .. }
    save_checkpoint(edition: 7)
  })
}

fn save_checkpoint(edition: Int) {
  run_sql("insert into checkpoint values (now(), 0, 1, '\{}', {edition}, '')")
}

test "a pond that an earlier release saved has the default accuracy" {
  after_upgrade(fifth_release, [old_crust], () => expect accuracy_of(a) == default_accuracy)
}

// The release's own checkpoint has no logbook.
test "the leaks cover the records that an earlier release saved" {
  checkpoint: Sql = "insert into checkpoint select at, stage, id, '\{}', 4 from record where id = 9"
  after_upgrade(fifth_release, [old_crust, checkpoint], () => {
    expect finding(a, "water", "?to={december(11, hour: 1)}") == "01 11 0 200 within 0"
    expect finding(a, "water", "?from={december(11)}&to={december(21, hour: 1)}")
      == "10T23:00:00Z 21 50 200 within 0.49"
  })
}

test "the sixth release's records give the same books, and its crusts can be hauled" {
  after_upgrade(sixth_release, [old_crust], () => {
    outlet_id = add_outlet("Creek", 0)
    expect_balance(load(5_000, 4_000_000), unexplained: load(0, 0))
    expect outlet_shows(outlet_id) == "0 0 0 0"

    record(november(1), haul(a, outlet_id, 150_000))
    expect_balance(load(5_000, 3_850_000), unexplained: load(0, 0))
    expect outlet_shows(outlet_id) == "0 150000 0 150000"
  })
}

// ## Water that was taken on trust

// Pond A was sampled while it read dry. B had a drop of rain, a level and a release, and C has no
// records. The checkpoint is of all that, and doubts nothing.
const old_readings: Sql = """
  insert into pond (name, surface_m2, catchment_m2, storage)
  select name, 10000, 10000, '[\{"level_m":4,"volume_kl":40000}]'
  from unnest(array['A', 'B', 'C']) name;
  insert into outlet (name, salinity_limit_mg_l) values ('Farm', 650);
  insert into record (at, stage, entry, event, pond_ids, recorded_by)
  select timestamptz '2026-12-01Z' + days * interval '1 day', stage,
    fields::jsonb || pond, fields::jsonb || pond, array[pond_id], 1
  from (values
    (0, -1, 1, '\{"kind":"opening","level_m":3.9,"volume_kl":39000,"salinity_mg_l":600}'),
    (1, 2, 1, '\{"kind":"level","level_m":0,"volume_kl":0}'),
    (2, 3, 1, '\{"kind":"sample","salinity_mg_l":5000}'),
    (3, 2, 1, '\{"kind":"level","level_m":3.9,"volume_kl":39000}'),
    (4, 0, 2, '\{"kind":"rain","rain_mm":0.1,"volume_kl":1}'),
    (5, 2, 2, '\{"kind":"level","level_m":3.9,"volume_kl":39000}'),
    (6, 1, 2, '\{"kind":"release","outlet_id":1,"volume_kl":500}')
  ) reading (days, stage, pond_id, fields), jsonb_build_object('pond_id', pond_id) pond;
  insert into checkpoint
  select saved.* from record, jsonb_populate_record(null::checkpoint, to_jsonb(record) || '\{
    "edition":3,
    "books":\{
      "at":"2026-12-07T00:00:00Z",
      "ponds":[
        [1,\{"stock":\{"water":39000,"salt":23400}}],
        [2,\{"stock":\{"water":38500,"unexplained":\{"water_kl":-38999}}}]],
      "rain":1,
      "released":[[1,\{"water_kl":500}]],
      "opening":\{"water_kl":39000,"salt_kg":23400}}}') saved
  order by record.at desc limit 1
  """

test "what an earlier release took on trust is doubted after an upgrade" {
  after_upgrade(each(first_release, third_release, fourth_release), [old_readings], () => {
    expect held(a) == load(39_000, 23_400) and needs_sample(a)
    expect held(b) == load(38_500, 0) and needs_sample(b)
    expect plan_flags("needs_level") == [false, false, true] and outlet_shows(farm) == "500 0 500 0"
  })
}

// The checkpoint is of all four records, and doubts nothing.
const old_refill: Sql = """
  insert into pond (name, surface_m2, catchment_m2, storage)
  values ('A', 10000, 10000, '[\{"level_m":4,"volume_kl":40000}]');
  insert into outlet (name, salinity_limit_mg_l) values ('Farm', 650), ('Landfill', 400000);
  insert into record (at, stage, entry, event, pond_ids, recorded_by)
  select timestamptz '2026-12-01Z' + days * interval '1 day', stage,
    fields::jsonb || '\{"pond_id":1}', fields::jsonb || '\{"pond_id":1}', array[1], 1
  from (values
    (0, -1, '\{"kind":"opening","level_m":3.9,"volume_kl":39000,"salinity_mg_l":4500}'),
    (1, 2, '\{"kind":"level","level_m":0,"volume_kl":0}'),
    (2, 1, '\{"kind":"haul","outlet_id":2,"salt_kg":175500}'),
    (3, 2, '\{"kind":"level","level_m":3.9,"volume_kl":39000}')
  ) reading (days, stage, fields);
  insert into checkpoint values ('2026-12-04Z', 2, 4, '\{
    "at":"2026-12-04T00:00:00Z",
    "ponds":[[1,\{"stock":\{"water":39000,"needs_level":false}}]],
    "released":[[2,\{"salt_kg":175500,"hauled_kg":175500}]],
    "opening":\{"water_kl":39000,"salt_kg":175500}}', 6, '')
  """

test "water that came back after a haul under the seventh release needs a sample too" {
  after_upgrade(seventh_release, [old_refill], () => {
    expect pond_shows(a) == "39000 0 0 0" and needs_sample(a)
  })
}

// ## Accounts

test "a token that an earlier release gave the first admin is unknown" {
  old_token: Sql = "update account set token_hash = sha256('an old token') where id = 1"
  after_upgrade(third_release, [old_token], () => {
    expect with_token("old", "an old token").get("/site").status() == 401
  })
}
