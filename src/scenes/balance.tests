// The balance and the losses.
import ../main
import ./helpers { admin, february, load, month, record, void, with_plant }

with main

test "a month's salt is all accounted for, in whichever order it's entered" {
  entries = if each(false, true) { month.reversed() } else { copy month }
  with_plant(() => {
    for (on_day, fields) in entries { record(february(on_day), fields) }
    expect admin().get("/balance?at={february(11)}").int_at("ponds.0.salinity_mg_l") == 5_000

    balance = admin().get("/balance")
    expect balance.json_at("opening") == load(4_000, 16_000)
    expect balance.json_at("wells") == load(1_000, 4_000)
    expect balance.json_at("rain_kl") == "160.000"
    expect balance.json_at("held") == load(2_560, 18_450)
    expect balance.json_at("released") == load(1_500, 150)
    expect balance.json_at("unexplained") == load(100, 1_400)
    expect balance.json_at("evaporated_kl") == "1000.000"
    expect [0, 1, 2].map(at => balance.int_at("ponds.{at}.salinity_mg_l")) == [5_000, 100, 14_000]
  })
}

test "a loss is in the period in which it was found, until its reading is voided" {
  with_plant(() => {
    for (on_day, fields) in month { record(february(on_day), fields) }
    losses = admin().get("/losses?from={february(20)}")
    expect losses.int_at("ponds.size") == 1 and losses.text_at("ponds.0.name") == "Brine"
    expect losses.json_at("total") == load(100, 1_400)
    expect admin().get("/losses?to={february(20)}").int_at("ponds.size") == 0
    expect admin().get("/losses?from={february(21)}").int_at("ponds.size") == 0
    expect admin().get("/losses?from={february(21)}&to={february(20)}").status() == 422

    for id in [9, 10] { void(id) }
    expect admin().get("/losses").int_at("ponds.size") == 0
  })
}
