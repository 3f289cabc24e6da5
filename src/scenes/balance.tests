// The balance and the losses.
import ../main
import ./helpers {
  admin, brine, creek, dam, evaporation, farm, february, feed, held, level, load, month, opening,
  outlet_shows, rain, record, release, sample, still, treatment, void, with_dam, with_plant,
}

with main

test "a month's salt is all accounted for, in whichever order it's entered" {
  entries = if each(false, true) { month.reversed() } else { copy month }
  with_plant(() => {
    for (on_day, fields) in entries { record(february(on_day), fields) }
    expect admin().get("/balance?at={february(11)}").int_at("ponds.0.salinity_mg_l") == 5_000

    balance = admin().get("/balance")
    expect balance.json_at("opening") == load(4_000, 16_000)
    expect balance.json_at("wells") == load(1_000, 4_000)
    expect balance.json_at("rain_kl") == "160.000"
    expect balance.json_at("held") == load(2_560, 18_450)
    expect balance.json_at("released") == load(1_500, 150)
    expect balance.json_at("unexplained") == load(100, 1_400)
    expect balance.json_at("evaporated_kl") == "1000.000"
    expect [0, 1, 2].map(at => balance.int_at("ponds.{at}.salinity_mg_l")) == [5_000, 100, 14_000]
  })
}

test "a loss is in the period in which it was found, until its reading is voided" {
  with_plant(() => {
    for (on_day, fields) in month { record(february(on_day), fields) }
    losses = admin().get("/losses?from={february(20)}")
    expect losses.int_at("ponds.size") == 1 and losses.text_at("ponds.0.name") == "Brine"
    expect losses.json_at("total") == load(100, 1_400)
    expect admin().get("/losses?to={february(20)}").int_at("ponds.size") == 0
    expect admin().get("/losses?from={february(21)}").int_at("ponds.size") == 0
    expect admin().get("/losses?from={february(21)}&to={february(20)}").status() == 422

    for id in [9, 10] { void(id) }
    expect admin().get("/losses").int_at("ponds.size") == 0
  })
}

test "the books go by each pond's, plant's and outlet's own figures" {
  with_dam(() => {
    record(february(1), opening(dam, "1", 2_000))
    record(february(2), rain(dam, "100"))
    record(february(2), evaporation(dam, 10))
    record(february(17), evaporation(dam, 0))  // The rain has gone again.
    record(february(18), treatment(1_000, 500, plant_id: still))
    record(february(19), release(dam, creek, 1_000))
    record(february(19), release(brine, farm, 100))

    expect [feed, brine, dam].map(id => held(id))
      == [load(500, 1_900), load(400, 80), load(23_000, 46_000)]
    expect outlet_shows(farm) == "100 20 0 0" and outlet_shows(creek) == "1000 2000 0 0"
    expect admin().get("/balance").json_at("released") == load(1_100, 2_020)

    // The feed pond loses 380 kg, the dam 2,000 kg, and the brine pond only water.
    for (pond_id, metres) in [(feed, "0.04"), (brine, "0.02"), (dam, "0.88")] {
      record(february(20), level(pond_id, metres))
    }

    record(february(20), sample(feed, 3_800))
    record(february(20), sample(dam, 2_000))
    losses = admin().get("/losses")
    expect [0, 1, 2].map(at => losses.text_at("ponds.{at}.name")) == ["Dam", "Feed", "Brine"]
    expect losses.json_at("total") == load(1_300, 2_380)
  })
}
