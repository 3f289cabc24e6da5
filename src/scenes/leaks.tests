// The leak report, and what plans make of it.
import ../main
import ./helpers {
  a, add_person, add_pipe, add_plant, admin, b, books_shown, c, december, evaporation, farm,
  february, finding, inflow, leaking, level, odd_accuracy, open_pond, opening, plan_flags, planned,
  plant_body, pond_body, rain, record, record_daily, release, replace_pond, sample, storm, to_pond,
  transfer, treatment, void, with_outlets, with_ponds,
}

with main

// A is brine, and its gauge is off. B leaks 5 mm a day.
fn with_leak(scene: fn()) {
  with_ponds(() => {
    for (pond_id, opened_mg_l, metres, mg_l) in [
      (a, 40_000, "2.98", 39_000),
      (b, 4_500, "2.95", 4_500),
    ] {
      record(december(1), opening(pond_id, "3", opened_mg_l))
      record(december(11), level(pond_id, metres))
      record(december(11), sample(pond_id, mg_l))
    }

    scene()
  })
}

test "a pond is leaking if it loses more than its measurements could be off by" {
  with_leak(() => {
    expect leaking() == "B! A C"
    expect finding(a, "water") == "01 11 200 200 within 2"
    expect finding(a, "salt") == "01 11 37800 126010 within"
    report = add_person("eve", "environmental").get("/leaks")
    expect report.json_at("ponds.0.water")
      == `{"from":"2026-12-01T00:00:00.000Z","to":"2026-12-11T00:00:00.000Z",`
        + `"loss_kl":500.000,"tolerance_kl":200.000,"verdict":"loss","mm_per_day":5.00}`
    expect report.json_at("ponds.0.salt")
      == `{"from":"2026-12-01T00:00:00.000Z","to":"2026-12-11T00:00:00.000Z",`
        + `"loss_kg":2250.000000,"tolerance_kg":14288,"verdict":"within"}`
    expect report.json_at("ponds.2") == `{"pond_id":3,"name":"C","leaking":false}`
  })
}

test "today's accuracy applies to the past, and changes nothing in the balance or the losses" {
  with_leak(() => {
    before = books_shown()
    replace_pond(a, pond_body("A", accuracy: `{"level_mm":5}`))
    expect finding(a, "water") == "01 11 200 100 loss 2"
    expect finding(a, "salt") == "01 11 37800 122060 within"
    expect leaking() == "A! B! C" and books_shown() == before

    replace_pond(a, pond_body("A", accuracy: odd_accuracy))
    record(december(31), rain(a, "0"))
    expect books_shown() == before
  })
}

test "today's surface applies to the past, and a pond that has none has no rate" {
  with_leak(() => {
    for (surface, water) in [
      (20_000, "01 11 200 400 within 1"),
      (5_000, "01 11 200 200 within 4"),
      (0, "01 11 200 200 within"),
    ] {
      replace_pond(a, pond_body("A", surface_m2: surface, catchment_m2: max(surface, 10_000)))
      expect finding(a, "water") == water
    }
  })
}

test "the gauge's error goes by the table's widest step, where that's wider than the surface" {
  with_ponds(() => {
    replace_pond(c, pond_body("C", [("1", 8_000), ("4", 44_000)]))
    record(december(1), opening(c, "3.01", 4_500))
    record(december(11), level(c, "2.99"))
    expect finding(c, "water") == "01 11 240 240 within 2.4"
  })
}

test "a pond with no surface has its gauge's error, rounded up, in both tolerances" {
  with_ponds(() => {
    replace_pond(b, pond_body("B", [("3", 10_000)], surface_m2: 0))
    record(december(1), opening(b, "3", 4_500))
    record(december(11), level(b, "2.99"))
    record(december(11), sample(b, 4_500))
    expect finding(b, "water") == "01 11 33.334 66.668 within"
    expect finding(b, "salt") == "01 11 150.003 4793 within"
  })
}

test "today's table applies to the past, from the narrowest to the widest" {
  with_leak(() => {
    before = admin().get("/losses").body
    replace_pond(a, pond_body("A", [("1000", 1)], surface_m2: 0))
    expect finding(a, "water") == "01 11 200 0.002 loss"

    replace_pond(a, pond_body("A", [("0.001", 100_000_000)], surface_m2: 0))
    expect finding(a, "water") == "01 11 200 2000000000 within"
    expect finding(a, "salt") == "01 11 37800 79000118110 within"
    expect admin().get("/losses").body == before
  })
}

test "water's tolerance allows for the meters, the rain and the evaporation" {
  with_ponds(() => {
    add_plant(plant_body("Osmosis", (a, b, c)))
    record_daily([opening(a, "3", 4_500), inflow(a, 1_000, 4_500), rain(a, "20")])
    record(december(1), evaporation(a, 5))
    for pond_id in [b, c] { record(december(1), opening(pond_id, "0", 0)) }
    record(december(4), treatment(2_000, 1_600))
    for (pond_id, metres) in [(a, "2.832"), (b, "0.19"), (c, "0.013")] {
      record(december(11), level(pond_id, metres))
    }

    expect leaking() == "A B C" and [a, b, c].all(pond_id => finding(pond_id, "salt") == "none")
    expect finding(a, "water") == "01 11 380 380 within 3.8"
    expect finding(b, "water") == "01 11 -300 232 gain -3"
    expect finding(c, "water") == "01 11 270 272 within 2.7"
  })
}

test "a span starts before its period, and late records and voids correct it" {
  with_ponds(() => {
    for (on_day, metres) in [(1, "3"), (8, "2.99"), (15, "2.94"), (22, "2.9")] {
      record(december(on_day), level(a, metres))
    }

    expect finding(a, "water", "?from={december(10)}&to={december(15)}") == "none"
    period = "?from={december(10)}&to={december(22)}"
    expect finding(a, "water", period) == "08 15 500 200 loss 7.14"

    id = record(december(12), release(a, farm, 490)).int_at("id")
    expect finding(a, "water", period) == "08 15 10 209.8 within 0.14"

    void(id)
    record(december(11), opening(a, "2.95", 600))
    expect finding(a, "water", period) == "11 15 100 200 within 2.5"
  })
}

test "a loss of salt is a leak, unless water that needed a sample was pumped in" {
  with_ponds(() => {
    record(december(1), opening(a, "3", 4_500))
    record(december(5), inflow(a, 1_000, 4_500))
    record(december(11), sample(a, 4_000))
    expect finding(a, "water") == "none" and finding(a, "salt") == "01 11 15500 14115 loss"
    expect leaking() == "A! B C"

    record(december(1), level(b, "1"))
    record(december(6), transfer(b, a, 100))
    expect finding(a, "salt") == "01 11 15100 14135 unknown" and leaking() == "A B C"

    record(december(21), sample(a, 5_000))
    expect finding(a, "salt", "?from={december(12)}") == "11 21 -31100 14895 gain"
  })
}

test "a crusted pond is judged by its water alone" {
  with_ponds(() => {
    record(december(1), opening(a, "0.1", 400_000))
    record(december(1), evaporation(a, 5))
    record(december(11), level(a, "0.05"))
    record(december(11), sample(a, 320_000))
    expect finding(a, "water") == "01 11 0 300 within 0" and finding(a, "salt") == "none"
  })
}

test "the leaks refuse the periods that the losses do" {
  with_ponds(() => {
    for (query, status) in [
      ("from={february(2)}&to={february(1)}", 422),
      ("from=1969-12-31T23:59:59Z", 422),
      ("to=2027-03-02T00:00:00Z", 422),
      ("from=yesterday", 400),
    ] {
      reply = admin().get("/leaks?{query}")
      expect reply.status() == status and reply.body == admin().get("/losses?{query}").body
    }
  })
}

// ## Nearly dry ponds

// Each shower dries up in a day, and each level is 8 mm low.
fn with_showers(scene: fn()) {
  with_outlets(() => {
    open_pond("A", "0", 0)
    record(december(1), evaporation(a, 8))
    for on_day in [2, 4, 6] {
      for fields in [rain(a, "8"), level(a, "0")] { record(december(on_day), fields) }
    }

    scene()
  })
}

test "showers that a gauge can't see aren't a leak, but a large loss after them is" {
  with_showers(() => {
    expect finding(a, "water") == "01 06 240 424 within 4.8"
    record(december(3), level(a, "0"))
    expect finding(a, "water") == "01 06 240 424 within 4.8"

    record(december(7), inflow(a, 10_000, 100))
    record(december(8), level(a, "0.8"))
    expect finding(a, "water") == "01 08 2160 740 loss 30.85"
  })
}

test "showers that a gauge can't see aren't a leak in a later period, or in a plan" {
  with_showers(() => {
    expect finding(a, "water", "?from={december(3)}") == "02 06 160 316 within 4"

    add_pipe("From B", open_pond("B", "4", 4_500), to_pond(a))
    expect planned(storm(leaks_since: december(1))) == "From B: 3000, Spill: 0"
  })
}

// The level of the 2nd leaves 160 kL, which is gone just as the next is read, unless there's rain.
test "a span's first level adds nothing, whether or not the pond dries out once the period begins" {
  (rain_mm, water) = each(("0", "02 06 80 364 within 2"), ("8", "02 06 160 372 within 4"))
  with_outlets(() => {
    for name in ["A", "B"] {
      pond_id = open_pond(name, "0.008", 0)
      record(december(1), evaporation(pond_id, 8))
      record(december(2), level(pond_id, "0.016"))
      record(december(3), rain(pond_id, rain_mm))
      record(december(4), level(pond_id, "0.008"))
      record(december(6), rain(pond_id, "16"))
      record(december(6), level(pond_id, "0"))
    }

    id = record(december(3), level(a, "1")).int_at("id")
    void(id)
    for pond_id in [a, b] {
      expect finding(pond_id, "water", "?from={december(2, hour: 12)}") == water
    }
  })
}

// ## In plans

test "a plan pumps nothing into a pond that has been leaking, if it's asked to look" {
  with_leak(() => {
    add_pipe("From C", c, to_pond(b), 150)
    record(december(1), opening(c, "3.9", 4_500))
    for forecast in [storm(), storm(leaks_since: december(12))] {
      expect planned(forecast) == "From C: 2000, Spill: 0"
      expect plan_flags("leaking", forecast) == [false, false, false]
    }

    for forecast in [1, 11].map(since => storm(leaks_since: december(since))) {
      expect planned(forecast) == "Spill: 2000"
        and plan_flags("leaking", forecast) == [false, true, false]
    }
  })
}

test "a plan goes by a loss of salt too, up to this moment" {
  with_ponds(() => {
    record(december(1), opening(a, "3", 4_500))
    record(none, sample(a, 4_000))
    expect plan_flags("leaking", storm(leaks_since: february(1))) == [true, false, false]
  })
}

test "a forecast's leaks_since has to be between 1970 and now" {
  with_ponds(() => {
    for since in ["1969-12-31T23:59:59Z", "2027-03-02T00:00:00Z"] {
      reply = admin().post("/plan", storm(leaks_since: since))
      expect reply.status() == 422 and reply.text_at("code") == "bad_time"
    }

    expect admin().post("/plan", storm(leaks_since: "yesterday")).status() == 400
  })
}
