// Solid salt that's dug from a pond's floor.
import tasks
import ../main
import ./helpers {
  a, add_person, add_pipe, admin, books_shown, december, evaporation, farm, february, finding, haul,
  inflow, landfill, leaking, level, load, needs_sample, open_pond, opening, outlet_shows, planned,
  pond_shows, post_record, rain, record, release, sample, to_outlet, void, with_outlets, with_ponds,
}

with main

// From the 11th, pond A holds 1,000 kL and 800,000 kg. Half of that salt is solid.
fn with_solid_salt(scene: fn()) {
  with_ponds(() => {
    record(december(1), opening(a, "0.2", 400_000))
    record(december(1), evaporation(a, 10))
    record(december(11), evaporation(a, 0))
    scene()
  })
}

test "a haul takes solid salt to its outlet, and isn't a loss" {
  with_solid_salt(() => {
    hauled = record(december(12), haul(a, landfill, 150_000))
    expect hauled.json_at("effects.0.moved") == load(0, -150_000)
    expect hauled.json_at("effects.0.unexplained") == load(0, 0)
    expect pond_shows(a) == "1000 650000 250000 400000"
    expect outlet_shows(landfill) == "0 150000 0 150000"
    expect admin().get("/balance").json_at("released") == load(0, 150_000)
    expect admin().get("/losses").int_at("ponds.size") == 0
    expect outlet_shows(landfill, "?at={december(11)}") == "0 0 0 0"

    listed = admin().get("/records?pond_id={a}&from={december(12)}")
    expect listed.text_at("items.0.kind") == "haul" and listed.int_at("items.0.salt_kg") == 150_000
    expect listed.json_at("items.0.effects") == hauled.json_at("effects")
  })
}

test "an outlet shows what was hauled apart from what was released, until it's voided" {
  with_solid_salt(() => {
    id = record(december(12), haul(a, landfill, 150_000)).int_at("id")
    record(december(13), release(a, landfill, 100))
    expect outlet_shows(landfill) == "100 190000 0 150000"

    void(id)
    expect outlet_shows(landfill) == "100 40000 0 0" and pond_shows(a) == "900 760000 400000 400000"
  })
}

test "a late haul explains a loss of salt, and adds nothing to water's tolerance" {
  with_solid_salt(() => {
    record(december(15), inflow(a, 9_000, 0))
    record(december(16), sample(a, 65_000))
    expect finding(a, "salt") == "01 16 150000 119000 loss" and leaking() == "A! B C"

    record(december(12), haul(a, landfill, 150_000))
    expect finding(a, "salt") == "01 16 0 129500 within" and leaking() == "A B C"

    record(december(17), level(a, "1"))
    expect finding(a, "water") == "01 17 0 580 within 0"
  })
}

test "rain comes before a haul of the same moment" {
  with_solid_salt(() => {
    record(december(12), haul(a, landfill, 150_000))
    record(december(12), rain(a, "25"))
    listed = admin().get("/records?pond_id={a}&from={december(12)}")
    expect [0, 1].map(at => listed.text_at("items.{at}.kind")) == ["rain", "haul"]
    expect listed.json_at("items.1.effects.0.held") == load(1_250, 650_000)
    expect pond_shows(a) == "1250 650000 150000 400000"
  })
}

test "hauls and releases of one moment go by their order of entry, before its readings" {
  with_solid_salt(() => {
    for fields in [
      sample(a, 320_000),
      level(a, "0.1"),
      haul(a, landfill, 1),
      release(a, landfill, 1),
      haul(a, landfill, 2),
    ] {
      record(december(12), fields)
    }

    listed = admin().get("/records?from={december(12)}")
    expect [0, 1, 2, 3, 4].map(at => listed.int_at("items.{at}.id")) == [6, 7, 8, 5, 4]
  })
}

test "a haul is refused as a release is, and may weigh nothing" {
  with_solid_salt(() => {
    for kg in ["-1", "1.5", "100000001"] {
      fields = `"kind":"haul","pond_id":1,"outlet_id":2,"salt_kg":` + kg
      expect post_record(admin(), february(1), fields).status() == 400
    }

    for (fields, code) in [
      (haul(a, 9, 1), "no_such_outlet"),
      (haul(9, landfill, 1), "no_such_pond"),
    ] {
      reply = post_record(admin(), february(1), fields)
      expect reply.status() == 422 and reply.text_at("code") == code
    }

    eve = add_person("eve", "environmental")
    expect post_record(eve, february(1), haul(a, landfill, 1)).status() == 403

    before = books_shown()
    record(december(12), haul(a, landfill, 0))
    expect books_shown() == before
  })
}

test "what a haul weighs beyond the books' solid salt is an unexplained gain" {
  with_solid_salt(() => {
    hauled = record(december(12), haul(a, landfill, 100_000_000))
    expect hauled.json_at("effects.0.moved") == load(0, -100_000_000)
    expect hauled.json_at("effects.0.unexplained") == load(0, -99_600_000)
    expect pond_shows(a) == "1000 400000 0 400000" and not needs_sample(a)
    expect outlet_shows(landfill) == "0 100000000 0 100000000"
    expect admin().get("/losses").json_at("total") == load(0, -99_600_000)

    record(december(13), sample(a, 400_000))
    expect finding(a, "salt") == "01 13 -99600000 7140000 gain"
  })
}

test "a crust's sample lapses when the last of the crust is hauled" {
  with_solid_salt(() => {
    record(december(11), sample(a, 320_000))
    record(december(12), haul(a, landfill, 399_999))
    expect not needs_sample(a)

    record(december(13), haul(a, landfill, 1))
    expect needs_sample(a) and outlet_shows(landfill) == "0 400000 0 400000"
  })
}

test "hauls that are entered at the same time dig the floor out only once" {
  with_solid_salt(() => {
    _ = tasks.map_index(6, i => record(december(20 - i), haul(a, landfill, 100_000)))
    expect pond_shows(a) == "1000 400000 0 400000" and outlet_shows(landfill) == "0 600000 0 600000"
    expect admin().get("/losses").json_at("total") == load(0, -200_000)
  })
}

// ## Water that comes back after a haul

// Pond A reads dry, has this much salt hauled, and reads full again. Returns the haul's id.
fn refill_after_haul(kg: Int) -> Int {
  add_pipe("Farm", open_pond("A", "3.9", 4_500), to_outlet(farm))
  record(december(2), level(a, "0"))
  id = record(december(3), haul(a, landfill, kg)).int_at("id")
  record(december(4), level(a, "3.9"))
  id
}

test "water that comes back after its salt was hauled needs a sample, until the haul is voided" {
  with_outlets(() => {
    id = refill_after_haul(175_500)
    expect planned() == "Spill: 2000"
    expect pond_shows(a) == "39000 0 0 0" and needs_sample(a)

    void(id)
    expect pond_shows(a) == "39000 175500 0 4500" and not needs_sample(a)
  })
}

test "a haul of nothing casts no doubt on water that comes back" {
  with_outlets(() => {
    _ = refill_after_haul(0)
    expect pond_shows(a) == "39000 175500 0 4500" and not needs_sample(a)
  })
}

// The release halves the pond, and so the 5,000 kL that went missing after the haul. A tenth more
// than the 7,500 kL that it then accounts for is 8,250.
test "a release takes its share of the water that went missing since a haul" {
  (metres, shown, is_doubted) =
    each(("0.825", "8250 10000 0 1213", false), ("0.826", "8260 10000 0 1211", true))
  with_outlets(() => {
    open_pond("A", "2", 1_000)
    record(december(2), level(a, "1.5"))
    record(december(3), haul(a, landfill, 1))
    record(december(4), level(a, "1"))
    record(december(5), release(a, landfill, 5_000))
    record(december(6), level(a, metres))
    expect pond_shows(a) == shown and needs_sample(a) == is_doubted
  })
}
