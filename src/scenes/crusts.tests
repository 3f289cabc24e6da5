// Samples of a pond that has solid salt, and of one that doesn't.
import ../main
import ./helpers {
  a, add_pipe, admin, b, december, evaporation, expect_balance, farm, held, level, load,
  needs_sample, november, october, opening, planned, rain, record, record_daily, sample, september,
  storm, to_outlet, to_pond, transfer, void, well, with_ponds,
}

with main

test "samples leave a crusted pond's salt alone, until rain dissolves the crust" {
  with_ponds(() => {
    record(september(1), opening(a, "1", 200_000))
    record(september(1), evaporation(a, 10))
    record(november(30), evaporation(a, 0))
    for on_day in 1..=3 {
      expect record(december(on_day), sample(a, 320_000)).json_at("effects.0.unexplained")
        == load(0, 0)
      crusted = admin().get("/balance")
      expect held(a) == load(1_000, 2_000_000)
      expect crusted.json_at("ponds.0.solid_salt_kg") == "1600000.000000"
      expect crusted.json_at("unexplained") == load(0, 0)
    }

    expect admin().get("/records?from={december(1)}").int_at("items.size") == 3

    record(december(4), rain(a, "900"))
    record(december(5), sample(a, 190_000))
    balance = admin().get("/balance")
    expect held(a) == load(10_000, 1_900_000)
    expect balance.json_at("ponds.0.solid_salt_kg") == "0.000000"
    expect balance.json_at("unexplained") == load(0, 100_000)
  })
}

test "a pond that's just saturated loses salt to a sample, and none to the same one again" {
  with_ponds(() => {
    record(december(1), opening(a, "1", 400_000))
    expect record(december(2), sample(a, 320_000)).json_at("effects.0.unexplained")
      == load(0, 800_000)
    expect record(december(3), sample(a, 320_000)).json_at("effects.0.unexplained") == load(0, 0)
  })
}

// Pond A holds 5,000 kL and 4,000,000 kg from 21 October. Half of that salt is solid.
fn with_crusted_pond(scene: fn()) {
  with_ponds(() => {
    record(september(1), opening(a, "1", 400_000))
    record(september(1), evaporation(a, 10))
    record(october(21), evaporation(a, 0))
    scene()
  })
}

test "samples between a crusted pond's low and normal levels add no salt" {
  with_crusted_pond(() => {
    round: List<Text> = [level(a, "0.495"), sample(a, 320_000), level(a, "0.5")]
    added = record_daily(round + round + round)
    expect_balance(load(5_000, 4_000_000), unexplained: load(0, 0))
    expect admin().get("/records?from={december(1)}").int_at("items.size") == 9

    for at in [1, 4, 7] {
      void(added[at].int_at("id"))
      expect_balance(load(5_000, 4_000_000), unexplained: load(0, 0))
    }
  })
}

test "only the water beyond what a crusted pond was missing brings salt" {
  with_crusted_pond(() => {
    record_daily([level(a, "0.495"), sample(a, 320_000), level(a, "0.51")])
    expect_balance(load(5_100, 4_040_000), unexplained: load(-100, -40_000))
  })
}

test "a crusted pond that read dry and was sampled gets its water back" {
  with_crusted_pond(() => {
    record_daily([level(a, "0"), sample(a, 320_000), level(a, "0.5")])
    expect_balance(load(5_000, 4_000_000), unexplained: load(0, 0))
  })
}

test "a sample counts for missing water again once rain has dissolved the crust" {
  with_crusted_pond(() => {
    record_daily([
      level(a, "0.495"),
      sample(a, 320_000),
      rain(a, "1505"),
      sample(a, 190_000),
      level(a, "2.005"),
    ])
    expect_balance(load(20_050, 3_809_500), unexplained: load(0, 190_500))
  })
}

test "a crusted pond that needs a sample doesn't after one" {
  with_crusted_pond(() => {
    record(december(1), transfer(b, a, 100))
    expect needs_sample(a)
    record(december(2), sample(a, 320_000))
    expect_balance(load(5_100, 4_000_000), unexplained: load(-100, 0))
  })
}

test "water that went missing before a sample of a pond with no crust comes back salty" {
  with_ponds(() => {
    added =
      record_daily([opening(a, "1", 4_000), level(a, "0.99"), sample(a, 4_000), level(a, "1")])
    expect added[2].json_at("effects.0.unexplained") == load(0, 400)
    expect added[3].json_at("effects.0.unexplained") == load(-100, -400)
    expect_balance(load(10_000, 40_000), unexplained: load(0, 0))
  })
}

// ## Once the crust has dissolved

test "a pond that was sampled while it read dry needs a sample once its water is back" {
  with_ponds(() => {
    add_pipe("From A", a, to_outlet(farm), 150)
    record_daily([opening(a, "3.9", 600), level(a, "0"), sample(a, 5_000)])
    expect not needs_sample(a)

    record(december(4), level(a, "3.9"))
    expect held(a) == load(39_000, 23_400)
    expect planned() == "Spill: 2000" and needs_sample(a)

    record(december(5), sample(a, 600))
    expect planned() == "From A: 2000, Spill: 0"
  })
}

test "a plan doesn't release a pond whose sampled crust its own pumping dissolves" {
  with_ponds(() => {
    add_pipe("From A", a, to_outlet(farm), 150)
    add_pipe("From B", b, to_pond(a), 150)
    record_daily([opening(a, "0.01", 600), level(a, "0"), sample(a, 5_000)])
    record(december(4), opening(b, "3.9", 100))
    expect planned(storm(3_900)) == "From B: 1000, Spill: 37000"
  })
}

test "a plan doesn't release a pond whose sampled crust the wells dissolve" {
  with_ponds(() => {
    add_pipe("From A", a, to_outlet(farm), 150)
    record_daily([opening(a, "0.01", 600), level(a, "0"), sample(a, 5_000)])
    expect planned(storm(3_900, wells: [well(a, 100, 100)])) == "Spill: 3800"
  })
}
