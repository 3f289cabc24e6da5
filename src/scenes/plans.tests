// Plans for a storm, and the spills that they avoid.
import ../main
import ./helpers {
  a, add_person, add_pipe, admin, brine, clean, creek, dam, december, evaporation, farm, february,
  feed, level, open_pond, opening, outlet_body, planned, rain, record, release, sample, storm,
  to_outlet, to_pond, treatment, well, with_dam, with_outlets, with_plant,
}

with main

test "a plan that's carried out leaves room for the storm" {
  with_plant(() => {
    record(february(1), opening(brine, "0", 0))
    record(february(1), opening(feed, "0.95", 4_000))
    record(february(1), opening(clean, "0.9", 80))
    plan = add_person("eve", "environmental").post("/plan", storm(100, 24))
    expect plan.json_at("leaves_room") == "true" and plan.int_at("runs.size") == 2
    expect plan.json_at("ponds.0.room_without_plan_kl") == "-500.000"
    expect plan.json_at("runs.0")
      == `{"name":"To the farm","pipe_id":1,"start_hour":0,"end_hour":4,`
        + `"kl_per_hour":100.000,"volume_kl":400.000,"salinity_mg_l":80}`
    expect plan.json_at("runs.1")
      == `{"name":"Osmosis","plant_id":1,"start_hour":1,"end_hour":6,`
        + `"kl_per_hour":100.000,"volume_kl":500.000,"salinity_mg_l":4000}`

    record(february(2), release(clean, farm, 400))
    record(february(2), treatment(500, 400))
    for id in [feed, clean, brine] { record(february(3), rain(id, "100")) }

    balance = admin().get("/balance")
    expect [0, 1, 2].map(at => balance.json_at("ponds.{at}.room_kl"))
      == ["0.000", "0.000", "8900.000"]
  })
}

test "a salty sample stops a planned release" {
  with_plant(() => {
    record(february(1), opening(clean, "0.95", 80))
    expect admin().post("/plan", storm(100, 24)).int_at("runs.size") == 1
    record(february(2), sample(clean, 1_001))
    plan = admin().post("/plan", storm(100, 24))
    expect plan.int_at("runs.size") == 0 and plan.json_at("leaves_room") == "false"
    expect plan.json_at("spill_kl") == "500.000"
  })
}

fn largest_storm(pond_id: Int, well_count: Int) -> Text {
  storm(5_000, 336, List.filled(well_count, well(pond_id, 100_000, 400_000)))
}

test "a forecast's wells have to fit the site and the books" {
  with_plant(() => {
    expect admin().post("/plan", largest_storm(9, 1)).text_at("code") == "no_such_pond"
    expect admin().post("/plan", largest_storm(feed, 74)).status() == 200
    expect admin().post("/plan", largest_storm(feed, 75)).text_at("code") == "too_large"
  })
}

test "evaporation since the last record counts against a release" {
  with_plant(() => {
    flood = storm(300, 1)
    record(february(1), opening(clean, "1", 900))
    expect admin().post("/plan", flood).int_at("runs.size") == 1

    // By now that has taken 1,419 of its 10,000 kL.
    record(february(1), evaporation(clean, 5))
    expect admin().get("/balance").int_at("ponds.1.salinity_mg_l") == 1_049
    expect admin().post("/plan", flood).int_at("runs.size") == 0
  })
}

// The pond stays at 10,000 kL, so its salinity is 2,000 * (1 - exp(-hours / 20)). That's 956 after
// 13 hours, and 1,007 after 14.
test "a release stops before a salty well takes an overflowing pond over the limit" {
  with_plant(() => {
    record(february(1), opening(clean, "1", 0))
    plan = admin().post("/plan", storm(100, 24, [well(clean, 500, 2_000)]))
    expect plan.int_at("runs.size") == 1
    expect plan.int_at("runs.0.end_hour") == 13 and plan.int_at("runs.0.salinity_mg_l") == 956
  })
}

// The plant waits eleven hours for the clean pond to have room for the rain and more. By then the
// wells have brought 550 kL to a pond with space for 100.
test "a plan reports what the wells spill before a pump can start" {
  with_plant(() => {
    record(february(1), opening(brine, "0", 0))
    record(february(1), opening(feed, "0.99", 4_500))
    record(february(1), opening(clean, "1", 90))
    plan = admin().post("/plan", storm(100, 48, [well(feed, 50, 4_500)]))
    expect plan.text_at("runs.1.name") == "Osmosis" and plan.int_at("runs.1.start_hour") == 11
    expect plan.json_at("leaves_room") == "false" and plan.json_at("spill_kl") == "450.000"
    expect plan.json_at("ponds.0.room_kl") == "-450.000"
  })
}

test "a plan goes by each outlet's own limit as it now stands, and by the latest sample" {
  with_dam(() => {
    for pond_id in [feed, brine] { record(february(1), opening(pond_id, "0", 0)) }

    // Of the 300 kL that the dam has no room for, its plant can take 60.
    shower = storm(10, 6)
    record(february(1), opening(dam, "2", 300))
    expect admin().post("/plan", shower).json_at("spill_kl") == "240.000"

    expect admin().put("/outlets/{creek}", outlet_body("Creek", 300)).status() == 204
    expect admin().post("/plan", shower).json_at("spill_kl") == "0.000"

    record(none, sample(dam, 301))
    expect admin().post("/plan", shower).json_at("spill_kl") == "240.000"
  })
}

// ## Spills that can be avoided

fn add_pair(name: Str, from: (Str, Int), to_metres: Str, farm_kl_per_hour: Int) {
  salty = open_pond(name, from.0, from.1)
  irrigation = open_pond("After {name}", to_metres, 100)
  add_pipe(name, salty, to_pond(irrigation), 100)
  add_pipe("Farm after {name}", irrigation, to_outlet(farm), farm_kl_per_hour)
}

test "two pairs of ponds that spill nothing alone spill nothing in one field" {
  is_brine_first = each(true, false)
  with_outlets(() => {
    if is_brine_first { add_pair("Brine", ("3.9", 100_000), "3.9", 200) }
    add_pair("Feed", ("4", 4_500), "3.8", 100)
    if not is_brine_first { add_pair("Brine", ("3.9", 100_000), "3.9", 200) }
    expect planned().ends_with("Spill: 0")
  })
}

test "pipes to a farm that can't take a pond's water make no difference" {
  count = each(3, 4, 30)
  with_outlets(() => {
    for (name, metres) in [("A", "0"), ("B", "3.7"), ("C", "3.7"), ("D", "0")] {
      open_pond(name, metres, 0)
    }

    record(december(2), level(a, "1"))
    record(december(3), release(a, farm, 10_000))
    for from in 1..=3 { add_pipe("From {from}", from, to_pond(from + 1), 2_000) }
    for n in 0..count { add_pipe("Farm {n}", a, to_outlet(farm), 2_000) }
    plan = planned(storm(wells: [well(a, 1_000, 100)]))
    expect plan.ends_with("Spill: 0") and not plan.contains("Farm")
  })
}
