// Entering, listing and voiding records, and their order.
import error
import sim
import server/db
import server/scenarios { becomes_true }
import server/test_db
import ../main
import ./helpers {
  add_person, add_pond, admin, brine, c, clean, december, farm, february, feed, inflow, level, load,
  month, needs_sample, open_pond, opening, pond_body, pond_shows, post_record, record, release,
  sample, transfer, treatment, void, with_outlets, with_plant, with_server,
}

with main

test "a record that can't be true is refused" {
  with_plant(() => {
    for (fields, code) in [
      (transfer(feed, 9, 1), "no_such_pond"),
      (release(feed, 9, 1), "no_such_outlet"),
      (treatment(1, 1, plant_id: 9), "no_such_plant"),
      (level(feed, "1.001"), "level_too_high"),
    ] {
      expect post_record(admin(), february(1), fields).text_at("code") == code
    }

    for fields in [
      transfer(feed, feed, 1),
      transfer(feed, clean, -1),
      treatment(1, 2),
      sample(feed, 400_001),
      `"kind":"sample","pond_id":1,"salinity_mg_l":1,"time":"misnamed"`,
    ] {
      expect post_record(admin(), february(1), fields).status() == 400
    }

    for at in ["1969-12-31T23:59:59Z", "2027-03-02T00:00:00Z"] {
      expect post_record(admin(), at, inflow(feed, 1_000, 4_000)).text_at("code") == "bad_time"
    }

    expect admin().get("/records").int_at("items.size") == 0
  })
}

test "records are listed in the order that they happened" {
  with_plant(() => {
    record(february(2), sample(feed, 4_000))
    record(february(2), level(feed, "0.1"))
    record(february(2), transfer(feed, brine, 1))
    record(february(1), inflow(feed, 1_000, 4_000))
    page = admin().get("/records?limit=3")
    expect [0, 1, 2].map(at => page.int_at("items.{at}.id")) == [4, 3, 2]
    expect admin().get("/records?after={page.text_at("next")}").text_at("items.0.kind") == "sample"
    expect admin().get("/records?pond_id={brine}").int_at("items.size") == 1
    expect admin().get("/records?from={february(2)}").int_at("items.size") == 3
    expect admin().get("/records?to={february(2)}").int_at("items.size") == 1
  })
}

test "water arrives before it's pumped on at the same moment" {
  with_plant(() => {
    record(february(1), transfer(feed, brine, 500))
    record(february(1), inflow(feed, 1_000, 4_000))
    expect admin().get("/losses").int_at("ponds.size") == 0
  })
}

test "a transfer that's voided and entered again goes last among its moment's pumping" {
  with_outlets(() => {
    (source, sump) = (open_pond("Brine", "2", 100_000), open_pond("Sump", "0", 0))
    open_pond("C", "1", 100)
    first = record(december(2), transfer(source, sump, 3_000)).int_at("id")
    record(december(2), transfer(sump, c, 3_000))
    expect pond_shows(c) == "13000 301000 0 23154" and not needs_sample(c)

    void(first)
    record(december(2), transfer(source, sump, 3_000))
    expect pond_shows(c) == "13000 1000 0 77" and needs_sample(c)
    expect pond_shows(sump) == "3000 300000 0 100000" and needs_sample(sump)
  })
}

test "a pond has one opening, until that's voided" {
  with_plant(() => {
    opened = opening(feed, "0.5", 4_000)
    record(february(1), opened)
    expect post_record(admin(), february(2), opened).status() == 409
    expect admin().post("/records/1/void", `{"reason":"Wrong day"}`).status() == 204
    expect admin().post("/records/1/void", `{"reason":"Again"}`).status() == 409
    expect admin().post("/records/99/void", `{"reason":"None such"}`).status() == 404
    record(february(2), opened)
    expect admin().get("/records").text_at("items.0.void_reason") == "Wrong day"
  })
}

test "a record that's too much to count is refused, and the books stay readable" {
  with_plant(() => {
    flood = inflow(feed, 100_000_000, 400_000)
    for _ in 0..25 { record(february(2), flood) }
    expect post_record(admin(), february(1), flood).text_at("code") == "too_large"
    expect admin().get("/balance").json_at("held") == load(2_500_000_000, 1_000_000_000_000)
  })
}

test "each record shows the salt that it moved, and the loss that it found" {
  with_plant(() => {
    for (on_day, fields) in month { record(february(on_day), fields) }
    listed = admin().get("/records?pond_id={brine}")
    expect [0, 1, 2].map(at => listed.json_at("items.0.effects.{at}.moved"))
      == [load(-2_500, -12_500), load(2_000, 200), load(500, 12_300)]
    expect listed.json_at("items.3.effects.0.unexplained") == load(100, 0)
    expect listed.json_at("items.4.effects.0.unexplained") == load(0, 1_400)

    too_much = post_record(admin(), february(21), release(clean, farm, 600))
    expect too_much.json_at("effects.0.moved") == load(-600, -60)
    expect too_much.json_at("effects.0.unexplained") == load(-100, -10)
  })
}

const lost_calls: List<sim.FaultKind> = [:lost_request, :lost_reply, :silence]

// There are too many faults for one simulation to try them all, so it's run for each half.
test "a record that's sent again with its key is counted once, whatever fails" {
  set_time_limit(5m)
  loses_calls = each(true, false)
  with_server(() => {
    pond_id = add_pond(pond_body("A"))
    keyed = add_person("ann", "operator").with_header("idempotency-key", "k")
    fields = inflow(pond_id, 1_000, 4_000)
    _ = if loses_calls {
      simulate(only: lost_calls, () => post_record(keyed, february(1), fields))
    } else {
      simulate(except: lost_calls, () => post_record(keyed, february(1), fields))
    }

    expect becomes_true(2m, () => post_record(keyed, february(1), fields).end is :status(201))
    expect admin().get("/balance").json_at("wells") == load(1_000, 4_000)
  })
}

test "the database refuses to change or delete a record" {
  with_plant(() => {
    record(february(1), inflow(feed, 1_000, 4_000))
    with db.Pool = db.new_pool(), db.Db = test_db.of_scene() {
      expect db.transaction(tx => tx.execute("delete from record")) fails error.Error { .. }
      expect db.transaction(
        tx => tx.execute("update record set at = now(), voided_at = now()")
      ) fails error.Error { .. }
      db.transaction(tx => tx.execute("update record set voided_at = now()"))
    }
  })
}
