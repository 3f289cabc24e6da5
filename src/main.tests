// These tests run the real server beside an empty database, on a simulated network and clock.
import json
import keys { FakeKeys }
import tasks
import server/db { Schema }
import server/scenarios {
  Reply, TestClient, anonymous, as_user, becomes_true, day, kill, start, wait,
}
import server/test_db

with scenarios

const admin_token: Str = "the admin's token for tests"

// The test database accepts any client, so its password is empty.
with Keys, KeyChecks =
  FakeKeys.with_keys([("DATABASE_URL", "".bytes), ("ADMIN_TOKEN", admin_token.bytes)])

fn with_server(scene: fn()) { test_db.run(main, database.Migrations.steps, scene) }

fn with_token(name: Str, token: Str) -> TestClient {
  as_user(name).with_header("authorization", "Bearer {token}")
}

fn admin() -> TestClient { with_token("admin", admin_token) }

fn add_person(name: Str, role: Str) -> TestClient {
  body = json.object().text("name", name).text("role", role).finish()
  id = admin().post("/accounts", body).int_at("id")
  with_token(name, admin().post("/accounts/{id}/token", "").text_at("token"))
}

// One hectare with upright sides, so a millimetre is 10 kL. It's full at 10,000 kL.
fn pond_body(name: Str) -> Text {
  `{"name":"NAME","surface_m2":10000,"catchment_m2":10000,`.replace("NAME", name)
    + `"storage":[{"level_m":1,"volume_kl":10000}]}`
}

// Ponds 1, 2 and 3 are the plant's feed, clean water and brine. The clean water goes to a farm.
fn build_field() {
  for name in ["Feed", "Clean", "Brine"] { build("/ponds", pond_body(name)) }
  build("/outlets", `{"name":"Farm","salinity_limit_mg_l":1000}`)
  build("/pipes", `{"name":"To the farm","pond_id":2,"outlet_id":1,"kl_per_hour":100}`)
  build(
    "/plants",
    `{"name":"Osmosis","feed_pond_id":1,"clean_pond_id":2,"brine_pond_id":3,`
      + `"kl_per_hour":100,"recovery_percent":80,"rejection_percent":98}`,
  )
}

fn build(path: Str, body: Str) { expect admin().post(path, body).status() == 201 }

test "only an admin hands out tokens, and a new token ends the last one" {
  with_server(() => {
    ann = add_person("ann", "operator")
    expect ann.post("/accounts/2/token", "").status() == 403
    expect admin().post("/accounts/2/token", "").status() == 201
    expect ann.post("/accounts/2/token", "").status() == 401
  })
}

test "a pond needs a name of its own, a rising table and a catchment" {
  with_server(() => {
    expect admin().post("/ponds", pond_body("Feed")).int_at("id") == 1
    expect admin().post("/ponds", pond_body("Feed")).status() == 409
    for (good, bad) in [(`"level_m":1`, `"level_m":0`), (`ment_m2":10000`, `ment_m2":9999`)] {
      expect admin().post("/ponds", pond_body("Brine").replace(good, bad)).status() == 400
    }
  })
}

test "each part of the site can be replaced" {
  with_server(() => {
    build_field()
    for kind in ["ponds", "outlets", "pipes", "plants"] {
      renamed = admin().get("/site").json_at("{kind}.0").replace(`"name":"`, `"name":"New `)
      body = renamed.replace(`"id":1,`, "")
      expect admin().put("/{kind}/1", body).status() == 204
      expect admin().put("/{kind}/9", body).status() == 404
      expect admin().get("/site").json_at("{kind}.0") == renamed
    }
  })
}

test "a pipe leads to exactly one other place, which exists" {
  with_server(() => {
    build_field()
    for (ends, status) in [
      (`"pond_id":1`, 400),
      (`"pond_id":1,"to_pond_id":1`, 400),
      (`"pond_id":1,"to_pond_id":2,"outlet_id":1`, 400),
      (`"pond_id":1,"to_pond_id":9`, 409),
      (`"pond_id":1,"to_pond_id":2`, 201),
    ] {
      expect admin().post("/pipes", `{"name":"P","kl_per_hour":1,` + ends + `}`).status() == status
    }
  })
}
