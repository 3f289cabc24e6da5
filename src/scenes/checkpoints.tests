// The saved books from which a replay starts, which mustn't change any answer.
import tasks
import server/scenarios { kill, start }
import server/test_db
import ../main
import ./helpers {
  add_person, admin, farm, february, feed, haul, inflow, level, load, month, post_record, record,
  run_sql, sample, void, with_plant,
}

with main

// Adds a small inflow to the feed pond every 20 minutes, through most of February.
fn add_long_history() {
  run_sql("""
    insert into record (at, stage, entry, event, pond_ids, recorded_by)
    select timestamptz '2027-02-01Z' + n * interval '20 minutes', 0, flow, flow, array[1], 1
    from generate_series(1, 1600) n,
      jsonb_build_object('kind', 'inflow', 'pond_id', 1, 'volume_kl', 1, 'salinity_mg_l', 1000) flow
    """)
}

fn balances() -> List<Text> {
  [5, 10, 16, 28].map(on_day => admin().get("/balance?at={february(on_day)}").body)
}

fn leak_reports() -> List<Text> {
  [(1, 10), (1, 28), (10, 28), (24, 28)].map(((from, to)) => {
    admin().get("/leaks?from={february(from)}&to={february(to)}").body
  })
}

fn expect_checkpoints_change_nothing() {
  expect test_db.rows("select id from checkpoint").size == 3
  with_checkpoints = balances() + leak_reports()
  run_sql("delete from checkpoint")
  expect balances() + leak_reports() == with_checkpoints
}

test "a late record or a void leaves no stale checkpoint" {
  voids = each(false, true)
  with_plant(() => {
    add_long_history()
    for (on_day, fields) in month { record(february(on_day), fields) }
    record(february(9), level(feed, "0.3"))
    record(february(25), level(feed, "0.6"))
    record(february(8), sample(feed, 9_000))
    record(february(6), haul(feed, farm, 700))
    if voids {
      [[some(id)]] = test_db.rows("select min(id) from checkpoint") else panic("there are three")
      void(id.to_int() else panic("an id is a number"))
    }

    expect_checkpoints_change_nothing()
  })
}

test "the server makes any checkpoints that are missing before it serves" {
  kept = each(0, 1, 3)
  with_plant(() => {
    add_long_history()
    record(february(1), inflow(feed, 1_000, 4_000))
    run_sql("delete from checkpoint where id > {500 * kept}")
    kill()
    start([])
    expect_checkpoints_change_nothing()
  })
}

test "operators who record at the same time are all counted" {
  with_plant(() => {
    add_long_history()
    (ann, fields) = (add_person("ann", "operator"), inflow(feed, 1_000, 4_000))
    statuses = tasks.map_index(6, i => post_record(ann, february(1 + 4 * i), fields).status())
    expect statuses.all(status => status == 201)
    expect admin().get("/balance").json_at("wells") == load(7_600, 25_600)
    expect_checkpoints_change_nothing()
  })
}
