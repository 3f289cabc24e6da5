// Water whose salinity nobody has measured, and ponds that nobody has gauged. crusts.tests and
// hauls.tests have the ways in which a crust or a haul calls for a sample.
import ../main
import ./helpers {
  a, add_pipe, add_plant, admin, b, c, december, farm, finding, held, inflow, landfill, level, load,
  needs_sample, open_pond, opening, outlet_shows, plan_flags, planned, plant_body, pond_shows, rain,
  record, record_daily, release, sample, storm, to_outlet, to_pond, transfer, void, well,
  with_outlets, with_ponds,
}

with main

// ## Water that needs a sample

test "a drop of rain doesn't vouch for a whole pond" {
  with_ponds(() => {
    add_pipe("From A", a, to_outlet(farm), 150)
    record_daily([rain(a, "0.1"), level(a, "3.9")])
    expect held(a) == load(39_000, 0)
    expect planned() == "Spill: 2000" and needs_sample(a)
  })
}

test "a level may find a tenth more than a pond held and was missing, without a sample" {
  with_ponds(() => {
    record_daily([opening(a, "1", 600), level(a, "0.9"), level(a, "1.1")])
    expect held(a) == load(11_000, 6_600) and not needs_sample(a)
  })
}

test "a level that finds more than a tenth calls for a sample, until late rain explains it" {
  with_ponds(() => {
    record_daily([opening(a, "1", 600), level(a, "0.9"), level(a, "1.101")])
    expect held(a) == load(11_010, 6_606) and needs_sample(a)

    record(december(2, hour: 12), rain(a, "100"))
    expect not needs_sample(a)
  })
}

test "pumping over a tenth more than the books hold calls for a sample at both ends" {
  (kl, salt_kg, is_doubted) = each((1_200, 1_720, true), (1_100, 1_660, false))
  with_ponds(() => {
    record(december(1), opening(a, "0.1", 600))
    record(december(2), opening(b, "1", 100))
    record(december(3), transfer(a, b, kl))
    expect held(b) == load(10_000 + kl, salt_kg)
    expect needs_sample(a) == is_doubted and needs_sample(b) == is_doubted
  })
}

test "a sample of a pond that the books have as empty leaves it needing one" {
  with_outlets(() => {
    add_pipe("Farm", open_pond("A", "0.1", 100), to_outlet(farm))
    record(december(2), release(a, farm, 5_000))
    record(december(3), sample(a, 50_000))
    record(december(4), inflow(a, 38_000, 100))
    expect planned() == "Spill: 1000"
    expect pond_shows(a) == "38000 3800 0 100" and needs_sample(a)

    record(december(5), sample(a, 100))
    expect planned() == "Farm: 1000, Spill: 0"
  })
}

test "a sample of an empty pond calls for another, and is still a reading of its salt" {
  with_outlets(() => {
    open_pond("A", "0", 0)
    expect not needs_sample(a)
    record(december(2), sample(a, 100))
    expect needs_sample(a) and finding(a, "salt") == "01 02 0 10 within"
  })
}

test "an outlet shows the water that needed a sample, as late records and voids leave it" {
  with_ponds(() => {
    expect outlet_shows(farm) == "0 0 0 0"
    record_daily([level(a, "1"), release(a, farm, 500), sample(a, 600)])
    expect outlet_shows(farm) == "500 0 500 0"

    record(december(1, hour: 12), sample(a, 600))
    expect outlet_shows(farm) == "500 300 0 0"

    void(4)
    expect outlet_shows(farm) == "500 0 500 0"
  })
}

test "all of a release that calls for a sample is unsampled, from its own time on" {
  with_ponds(() => {
    record_daily([opening(a, "0.1", 600), release(a, farm, 500), release(a, farm, 600)])
    expect outlet_shows(farm) == "1100 660 600 0"
    expect outlet_shows(farm, "?at={december(2)}") == "500 300 0 0"
    expect admin().get("/balance").json_at("released") == load(1_100, 660)
  })
}

// ## Ponds that need a level

test "a plan pumps nothing into a pond that has neither an opening nor a level" {
  with_ponds(() => {
    add_pipe("From A", a, to_pond(b), 150)
    record(december(1), opening(a, "3.9", 4_500))
    record(december(2), rain(b, "10"))
    expect planned() == "Spill: 2000" and plan_flags("needs_level") == [false, true, true]

    record(december(3), level(b, "0"))
    expect planned() == "From A: 2000, Spill: 0"
      and plan_flags("needs_level") == [false, false, true]

    void(3)
    expect planned() == "Spill: 2000" and plan_flags("needs_level") == [false, true, true]
  })
}

test "a plant doesn't run until both its clean pond and its brine pond have been gauged" {
  (first, second) = each((b, c), (c, b))
  with_ponds(() => {
    add_plant(plant_body("Osmosis", (a, b, c)))
    record(december(1), opening(a, "3.9", 4_500))
    record(december(2), opening(first, "0", 0))
    expect planned() == "Spill: 2000"

    record(december(3), opening(second, "0", 0))
    expect planned() == "Osmosis: 2000, Spill: 0"
  })
}

test "a pond that's only been pumped and sampled needs a level, but a plan may pump it out" {
  with_ponds(() => {
    add_pipe("From B", b, to_outlet(landfill), 150)
    record(december(1), transfer(a, b, 39_000))
    record(december(2), sample(b, 600))
    expect planned() == "From B: 2000, Spill: 0" and plan_flags("needs_level") == [true, true, true]
  })
}

test "a plan doesn't release a pond that needs a level, even if it has been sampled" {
  with_ponds(() => {
    add_pipe("From A", a, to_outlet(farm), 150)
    record_daily([inflow(a, 39_000, 600), sample(a, 600)])
    expect planned() == "Spill: 2000" and not needs_sample(a)

    record(december(3), level(a, "3.9"))
    expect planned() == "From A: 2000, Spill: 0"
  })
}

test "a plan doesn't release the wells' water from a pond that has no records" {
  with_ponds(() => {
    add_pipe("From A", a, to_outlet(farm), 150)
    expect planned(storm(3_900, wells: [well(a, 100, 100)])) == "Spill: 3800"
  })
}
