// Ponds, outlets, pipes and plants.
import ../main
import ./helpers {
  a, accuracy_of, add_plant, add_pond, admin, b, brine, clean, december, default_accuracy,
  evaporation, feed, odd_accuracy, open_pond, plant_body, pond_body, pond_shows, record,
  replace_pond, sample, treatment, with_outlets, with_plant, with_ponds, with_server,
}

with main

test "a pond needs a name of its own, a rising table and a catchment" {
  with_server(() => {
    expect admin().post("/ponds", pond_body("Feed")).int_at("id") == 1
    expect admin().post("/ponds", pond_body("Feed")).status() == 409
    for body in [pond_body("Brine", [("0", 10_000)]), pond_body("Brine", catchment_m2: 9_999)] {
      expect admin().post("/ponds", body).status() == 400
    }
  })
}

test "each part of the site can be replaced" {
  with_plant(() => {
    for kind in ["ponds", "outlets", "pipes", "plants"] {
      renamed = admin().get("/site").json_at("{kind}.0").replace(`"name":"`, `"name":"New `)
      body = renamed.replace(`"id":1,`, "")
      expect admin().put("/{kind}/1", body).status() == 204
      expect admin().put("/{kind}/9", body).status() == 404
      expect admin().get("/site").json_at("{kind}.0") == renamed
    }
  })
}

test "a pipe leads to exactly one other place, which exists" {
  with_plant(() => {
    for (ends, status) in [
      (`"pond_id":1`, 400),
      (`"pond_id":1,"to_pond_id":1`, 400),
      (`"pond_id":1,"to_pond_id":2,"outlet_id":1`, 400),
      (`"pond_id":1,"to_pond_id":9`, 409),
      (`"pond_id":1,"to_pond_id":2`, 201),
    ] {
      expect admin().post("/pipes", `{"name":"P","kl_per_hour":1,` + ends + `}`).status() == status
    }
  })
}

// ## Accuracy

test "the site shows a pond's accuracy in full, with defaults for what's left out" {
  with_ponds(() => {
    added = add_pond(pond_body("D", accuracy: odd_accuracy))
    replace_pond(a, pond_body("A", accuracy: `{"level_mm":5}`))
    expect accuracy_of(a) == default_accuracy.replace(`_mm":10`, `_mm":5`)
    expect accuracy_of(b) == default_accuracy and accuracy_of(added) == odd_accuracy

    replace_pond(added, pond_body("D"))
    expect accuracy_of(added) == default_accuracy
  })
}

test "each figure of an accuracy is a whole number from 0 to 100" {
  with_ponds(() => {
    for name in [
      "level_mm", "meter_percent", "rain_percent", "evaporation_percent", "sample_percent",
    ] {
      for figure in ["101", "-1", "2.5"] {
        body = pond_body("D", accuracy: "\{\"{name}\":{figure}}")
        expect admin().post("/ponds", body).status() == 400
        expect admin().put("/ponds/{a}", body).status() == 400
      }
    }
  })
}

// ## Changes that leave earlier records alone

test "a treatment goes by the plant as it was when it was entered, even after a late sample" {
  with_outlets(() => {
    open_pond("Feed", "2", 4_000)
    for name in ["Clean", "Brine"] { open_pond(name, "0", 0) }
    add_plant(plant_body("Osmosis", (feed, clean, brine)))
    record(december(3), treatment(1_000, 800))

    worn = plant_body("Osmosis", (feed, clean, brine), rejection_percent: 90)
    expect admin().put("/plants/1", worn).status() == 204
    record(december(4), treatment(1_000, 800))
    expect pond_shows(clean) == "1600 384 0 240" and pond_shows(brine) == "400 7616 0 19040"

    record(december(2), sample(feed, 5_000))
    expect pond_shows(clean) == "1600 480 0 300" and pond_shows(brine) == "400 9520 0 23800"
  })
}

test "evaporation goes by the surface that the pond had when its rate was entered" {
  with_outlets(() => {
    open_pond("A", "1", 850)
    record(december(1), evaporation(a, 10))
    replace_pond(a, pond_body("A", surface_m2: 5_000))
    record(december(11), evaporation(a, 10))
    record(december(21), evaporation(a, 0))
    expect pond_shows(a) == "8500 8500 0 1000"
  })
}
