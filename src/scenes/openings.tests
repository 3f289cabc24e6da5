// What an opening settles, and where it comes among the other records.
import ../main
import ./helpers {
  a, add_pipe, admin, b, brine, december, evaporation, expect_balance, farm, february, feed, haul,
  held, inflow, level, load, needs_sample, opening, planned, rain, record, release, sample,
  to_outlet, transfer, treatment, void, with_plant, with_ponds,
}

with main

test "rain from before an opening doesn't dilute the pond for a plan" {
  with_ponds(() => {
    add_pipe("Farm", a, to_outlet(farm), 150)
    record(december(2), opening(a, "3.8", 660))
    record(december(1), rain(a, "100"))
    balance = admin().get("/balance")
    expect held(a) == load(38_000, 25_080)
    expect balance.int_at("ponds.0.salinity_mg_l") == 660
    expect balance.json_at("opening") == load(37_000, 25_080)
    expect balance.json_at("rain_kl") == "1000.000"
    expect balance.json_at("unexplained") == load(0, 0)

    expect planned() == "Spill: 1000"
  })
}

test "an opening can find less water and more salt than the books, until it's voided" {
  with_ponds(() => {
    record(december(1), inflow(a, 12_000, 3_000))
    opened = record(december(2), opening(a, "1", 4_000))
    expect opened.json_at("effects.0.moved") == load(0, 4_000)
    expect opened.json_at("effects.0.unexplained") == load(2_000, 0)
    expect admin().get("/records").json_at("items.1.effects") == opened.json_at("effects")

    balance = admin().get("/balance")
    expect held(a) == load(10_000, 40_000)
    expect balance.json_at("opening") == load(0, 4_000)
    expect balance.json_at("unexplained") == load(2_000, 0)
    expect admin().get("/losses?from={december(2)}").json_at("total") == load(2_000, 0)
    expect admin().get("/losses?to={december(2)}").int_at("ponds.size") == 0

    void(2)
    expect_balance(load(12_000, 36_000), unexplained: load(0, 0))
  })
}

test "an inflow at an opening's moment adds to it, though it was entered first" {
  with_ponds(() => {
    record(december(2), inflow(a, 2_000, 1_000))
    record(december(2), opening(a, "1", 4_000))
    balance = admin().get("/balance")
    expect held(a) == load(12_000, 42_000)
    expect balance.json_at("opening") == load(10_000, 40_000)
  })
}

test "an opening settles its own pond, and not one that it was pumped to before" {
  with_ponds(() => {
    record(december(1), transfer(a, b, 500))
    record(december(2), opening(a, "1", 4_000))
    balance = admin().get("/balance")
    expect held(a) == load(10_000, 40_000) and held(b) == load(500, 0)
    expect balance.json_at("ponds.0.unexplained") == load(-500, 0)
    expect not needs_sample(a) and needs_sample(b)
  })
}

// Each kind of record but an opening, all with a part in the feed pond.
const at_the_feed_pond: List<Text> = [
  inflow(feed, 1_000, 9_000),
  rain(feed, "16"),
  evaporation(feed, 10),
  transfer(brine, feed, 340),
  treatment(250, 200),
  release(feed, farm, 100),
  haul(feed, farm, 100),
  level(feed, "0.9"),
  sample(feed, 1_400),
]

test "an opening counts after every earlier record, and before every other of its moment" {
  entered_after = each(0, 2 * at_the_feed_pond.size)
  var entries = at_the_feed_pond.flat_map(fields => [(1, fields), (2, fields)])
  entries.insert(entered_after, (2, opening(feed, "0.4", 4_000)))
  with_plant(() => {
    for (on_day, fields) in entries { record(february(on_day), fields) }
    listed = admin().get("/records?from={february(2)}")
    expect listed.text_at("items.0.kind") == "opening"
    expect listed.json_at("items.0.effects.0.held") == load(4_000, 16_000)
    expect listed.json_at("items.1.effects.0.held") == load(5_000, 25_000)
  })
}
