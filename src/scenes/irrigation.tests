// How plans keep salty water out of irrigation ponds.
import ../main
import ./helpers {
  add_pipe, add_plant, add_pond, brine, clean, december, farm, feed, level, needs_sample, open_pond,
  opening, planned, plant_body, pond_body, record, storm, to_outlet, to_pond, well, with_outlets,
}

with main

const full_brine = 1
const irrigation = 2
const spare_brine = 3

fn with_irrigation(mg_l: Int, scene: fn()) {
  with_outlets(() => {
    open_pond("Brine", "4", 100_000)
    open_pond("Irrigation", "1", mg_l)
    open_pond("Brine2", "1", 100_000)
    scene()
  })
}

test "brine that crosses a sump goes on to the brine pond" {
  (metres, mg_l, moved) = each(("0", 0, 2_630), ("1", 500, 2_730))
  ends = each(
    [("Irrigation", irrigation), ("Brine2", spare_brine)],
    [("Brine2", spare_brine), ("Irrigation", irrigation)],
  )
  with_irrigation(100, () => {
    sump = add_pond(pond_body("Sump", [("4", 400)], surface_m2: 100, catchment_m2: 100))
    record(december(1), opening(sump, metres, mg_l))
    add_pipe("Sump", full_brine, to_pond(sump))
    for (name, id) in ends { add_pipe(name, sump, to_pond(id)) }
    add_pipe("Farm", irrigation, to_outlet(farm))
    expect planned() == "Sump: 3000, Brine2: {moved}, Spill: 0"
  })
}

test "brine stays out of an irrigation pond that can't release right now" {
  reason = each("header", "shut", "sample", "over")
  with_irrigation(if reason == "over" { 651 } else { 100 }, () => {
    add_pipe("Irrigation", full_brine, to_pond(irrigation))
    add_pipe("Brine2", full_brine, to_pond(spare_brine))
    if reason == "header" {
      header = open_pond("Header", "1", 100)
      add_pipe("Header", irrigation, to_pond(header))
      add_pipe("Farm", header, to_outlet(farm))
    } else {
      add_pipe("Farm", irrigation, to_outlet(farm), if reason == "shut" { 0 } else { 200 })
    }

    if reason == "sample" { record(december(2), level(irrigation, "1.11")) }
    expect planned() == "Brine2: 3000, Spill: 0"
  })
}

test "an irrigation pond gets only the brine that would otherwise spill" {
  with_irrigation(100, () => {
    add_pipe("Irrigation", full_brine, to_pond(irrigation))
    add_pipe("Brine2", full_brine, to_pond(spare_brine), 25)
    add_pipe("Farm", irrigation, to_outlet(farm))
    expect planned() == "Irrigation: 1800, Brine2: 1200, Spill: 0"
  })
}

test "an irrigation pond gets only the unsampled water that would otherwise spill" {
  (kl_per_hour, moved) =
    each((200, "Spare: 2000, Spill: 0"), (25, "Irrigation: 800, Spare: 1200, Spill: 0"))
  with_outlets(() => {
    (unknown, fresh) = (open_pond("U", "1", 100), open_pond("Irrigation", "1", 100))
    record(december(2), level(unknown, "3.9"))
    add_pipe("Irrigation", unknown, to_pond(fresh))
    add_pipe("Spare", unknown, to_pond(open_pond("Spare", "1", 4_500)), kl_per_hour)
    add_pipe("Farm", fresh, to_outlet(farm))
    expect needs_sample(unknown) and planned() == moved
  })
}

test "water that the forecast's wells make salty stays out of the irrigation pond" {
  with_outlets(() => {
    holding = open_pond("Holding", "3.7", 500)
    fresh = open_pond("Irrigation", "1", 100)
    add_pipe("Irrigation", holding, to_pond(fresh))
    add_pipe("Spare", holding, to_pond(open_pond("Spare", "1", 4_500)))
    add_pipe("Farm", fresh, to_outlet(farm))
    expect planned(storm(wells: [well(holding, 200, 10_000)])) == "Spare: 9600, Spill: 0"
  })
}

test "feed water is blended into the clean pond, where brine would spoil it" {
  with_outlets(() => {
    open_pond("Feed", "3.95", 4_500)
    open_pond("Clean", "2", 90)
    open_pond("Brine", "3.7", 40_000)
    add_plant(plant_body("Osmosis", (feed, clean, brine)))
    add_pipe("Farm", clean, to_outlet(farm))
    add_pipe("From Feed", feed, to_pond(clean))
    add_pipe("From Brine", brine, to_pond(clean))
    expect planned() == "From Feed: 2500, Spill: 0"
  })
}
