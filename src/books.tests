const feed = PondId(1)
const clean = PondId(2)
const brine = PondId(3)
const farm = OutletId(1)

// The feed pond has 1,000 kL at 4,000 mg/L.
fn with_feed() -> Books {
  var books = Books()
  books.apply(:inflow(Inflow { pond_id: feed, volume_kl: 1_000, salinity_mg_l: 4_000 }))
  books
}

test "salt follows the water through evaporation, the plant and a release" {
  var books = with_feed()
  books.apply(:daily_evaporation(PondVolume { pond_id: feed, volume_kl: 100 }))
  books.advance(books.at + 48h)
  expect books.stock(feed).salinity() == 5_000 and books.evaporated == 200

  books.apply(:treatment(Treatment {
    feed_pond_id: feed,
    clean_pond_id: clean,
    brine_pond_id: brine,
    feed_kl: 500,
    clean_kl: 400,
    rejection_percent: 98,
  }))

  expect books.stock(clean).salinity() == 100 and books.stock(brine).salinity() == 24_600

  books.apply(:release(Release { pond_id: clean, outlet_id: farm, volume_kl: 300 }))
  expect books.sent_to(farm).load() == Load { water: 300, salt: 30 }
}

test "pumping more than the books hold shows as an unexplained gain" {
  var books = with_feed()
  books.apply(:transfer(Transfer { pond_id: feed, to_pond_id: brine, volume_kl: 1_100 }))
  expect books.stock(feed).unexplained == Load { water: -100, salt: -400 }
  expect books.stock(brine).salt == 4_400
}

test "a haul's outlet gets the whole weight, even from a pond that has no records" {
  var books = with_feed()
  books.apply(:release(Release { pond_id: feed, outlet_id: farm, volume_kl: 100 }))
  books.apply(:haul(Haul { pond_id: brine, outlet_id: farm, salt_kg: 70 }))
  expect books.sent_to(farm) == Sent { water: 100, salt: 470, hauled: 70 }
  expect books.stock(brine).load() == Load {} and books.stock(brine).needs_level
  expect books.stock(brine).unexplained == Load { salt: -70 }
}

test "evaporation doesn't depend on how time is divided" (daily: Volume, waits: List<u16>) {
  var stepped = with_feed()
  stepped.apply(:daily_evaporation(PondVolume { pond_id: feed, volume_kl: daily }))
  var at_once = copy stepped
  for wait in waits { stepped.advance(stepped.at + Duration.from_ms(wait)) }
  at_once.advance(stepped.at)
  expect stepped.stock(feed).water == at_once.stock(feed).water
}

test "any events that are in range can be counted and saved" (events: List<(Event, u32)>) {
  var books = Books()
  for (event, seconds) in events {
    books.advance(books.at + Duration.from_seconds(seconds))
    books.apply(event)
    books.check_range() catch error.Error { status: 422, .. } { return }
    expect json.encode(json.decode<Books>(json.encode(books))) == json.encode(books)
  }
}

// ## Samples of a crust

type Kl = Int where 0 <= it <= 20

// The volumes are small, so that ponds often crust over, dry out and fill again.
type Happening =
  | inflow(Kl, Salinity)
  | rain(Kl)
  | evaporation(Kl)
  | transfer(Kl)
  | treatment(Kl)
  | release(Kl)
  | haul(Kl)
  | level(Kl)
  | sample(Salinity)
  | opening(Kl, Salinity)

fn Happening.event(self, at: Place) -> Event {
  (pond_id, next, last) = (PondId(at), PondId((at + 1) % 3), PondId((at + 2) % 3))
  match self {
    :inflow(kl, salinity_mg_l) =>
      :inflow(Inflow { pond_id, volume_kl: Kilolitres(kl), salinity_mg_l })
    :rain(kl) => :rain(PondVolume { pond_id, volume_kl: Kilolitres(kl) })
    :evaporation(kl) => :daily_evaporation(PondVolume { pond_id, volume_kl: Kilolitres(kl) })
    :transfer(kl) => :transfer(Transfer { pond_id, to_pond_id: next, volume_kl: Kilolitres(kl) })
    :treatment(kl) => :treatment(Treatment {
      feed_pond_id: pond_id,
      clean_pond_id: next,
      brine_pond_id: last,
      feed_kl: Kilolitres(kl),
      clean_kl: Kilolitres(kl / 2),
      rejection_percent: 90,
    })
    :release(kl) => :release(Release { pond_id, outlet_id: farm, volume_kl: Kilolitres(kl) })
    :haul(kl) => :haul(Haul { pond_id, outlet_id: farm, salt_kg: 100 * kl })
    :level(kl) => :level(PondVolume { pond_id, volume_kl: Kilolitres(kl) })
    :sample(salinity_mg_l) => :sample(Sample { pond_id, salinity_mg_l })
    :opening(kl, salinity_mg_l) =>
      :opening(Inflow { pond_id, volume_kl: Kilolitres(kl), salinity_mg_l })
  }
}

fn amounts(books: Books) -> List<Load> {
  [
    books.opening,
    books.wells,
    books.sent_to(farm).load(),
    Load { water: books.rain },
    Load { water: books.evaporated },
  ] + books.ponds.values().flat_map(pond => [pond.stock.load(), pond.stock.unexplained])
}

test "samples of crusted ponds change no amount, then or later" (
  history: List<(Place, Happening, Salinity)>,
) {
  var plain = Books()
  for at in 0..3 { plain.apply(Happening.opening(10, 400_000).event(at)) }
  var sampled = copy plain
  for (at, happening, salinity_mg_l) in history {
    // The samples come between the other records, so they also divide the evaporation.
    sampled.advance(plain.at + 7m)
    for pond_id in sampled.ponds.keys() {
      stock = sampled.stock(pond_id)
      if stock.dissolved() < stock.salt {
        sampled.apply(:sample(Sample { pond_id, salinity_mg_l }))
      }
    }

    plain.advance(plain.at + 1h)
    sampled.advance(plain.at)
    plain.apply(happening.event(at))
    sampled.apply(happening.event(at))
    expect amounts(sampled) == amounts(plain)
  }
}

// ## A model
// It follows concentrations in floats, as an engineer's spreadsheet would.

type Place = Int where 0 <= it < 3

type Step =
  | wells(Place, u8, u16)
  | rain(Place, u8)
  | hot_day(Place, u8)
  | pump(Place, u8)
  | treat(Place, u8)
  | irrigate(Place, u8)
  | leak(Place, u8)

data ModelPond { kl: F64, kg_per_kl: F64, leaked_kg: F64 = 0.0 }

fn ModelPond.mix(edit self, kl: F64, kg_per_kl: F64) {
  @kg_per_kl = (@kl * @kg_per_kl + kl * kg_per_kl) / (@kl + kl)
  @kl += kl
}

fn take_step(edit books: Books, edit model: List<ModelPond>, step: Step) {
  match step {
    :wells(at, kl, salinity_mg_l) => {
      books.apply(:inflow(Inflow { pond_id: PondId(at), volume_kl: Kilolitres(kl), salinity_mg_l }))
      model[at].mix(F64(kl), F64(salinity_mg_l) / 1_000.0)
    }
    :rain(at, kl) => {
      books.apply(:rain(PondVolume { pond_id: PondId(at), volume_kl: Kilolitres(kl) }))
      model[at].mix(F64(kl), 0.0)
    }
    :hot_day(at, kl) => {
      books.apply(:daily_evaporation(PondVolume { pond_id: PondId(at), volume_kl: Kilolitres(kl) }))
      books.advance(books.at + 24h)
      books.apply(:daily_evaporation(PondVolume { pond_id: PondId(at), volume_kl: 0 }))
      model[at].mix(-F64(kl), 0.0)
    }
    :pump(at, kl) => {
      to = (at + 1) % 3
      books.apply(:transfer(Transfer {
        pond_id: PondId(at),
        to_pond_id: PondId(to),
        volume_kl: Kilolitres(kl),
      }))

      model[at].kl -= F64(kl)
      model[to].mix(F64(kl), model[at].kg_per_kl)
    }
    :treat(at, quarter) => {
      (fresh, salty) = ((at + 1) % 3, (at + 2) % 3)
      books.apply(:treatment(Treatment {
        feed_pond_id: PondId(at),
        clean_pond_id: PondId(fresh),
        brine_pond_id: PondId(salty),
        feed_kl: Kilolitres(quarter) * 4,
        clean_kl: Kilolitres(quarter) * 3,
        rejection_percent: 90,
      }))

      model[at].kl -= 4.0 * F64(quarter)
      model[fresh].mix(3.0 * F64(quarter), 0.1 * model[at].kg_per_kl)
      model[salty].mix(F64(quarter), 3.7 * model[at].kg_per_kl)
    }
    :irrigate(at, kl) => {
      books.apply(:release(Release {
        pond_id: PondId(at),
        outlet_id: farm,
        volume_kl: Kilolitres(kl),
      }))

      model[at].kl -= F64(kl)
    }
    :leak(at, kl) => {
      held_kg = model[at].kl * model[at].kg_per_kl
      salinity_mg_l = (model[at].kg_per_kl * 1_000.0).round().to_int() else panic("it's small")
      model[at].kl -= F64(kl)
      model[at].kg_per_kl = F64(salinity_mg_l) / 1_000.0
      model[at].leaked_kg += held_kg - model[at].kl * model[at].kg_per_kl
      left = model[at].kl.to_int() else panic("it's whole")
      books.apply(:level(PondVolume { pond_id: PondId(at), volume_kl: Kilolitres(left) }))
      books.apply(:sample(Sample { pond_id: PondId(at), salinity_mg_l }))
    }
  }
}

test "the books agree with the model to the gram" (steps: List<Step>) {
  var books = Books(), model = List<ModelPond>()
  for at in 0..3 {
    books.apply(:opening(Inflow {
      pond_id: PondId(at),
      volume_kl: 1_000_000,
      salinity_mg_l: 5_000 * at,
    }))

    model.push(ModelPond { kl: 1_000_000.0, kg_per_kl: 5.0 * F64(at) })
  }

  for step in steps {
    take_step(edit books, edit model, step)
    for at, pond in model {
      stock = books.stock(PondId(at))
      expect F64(stock.water) == pond.kl
      expect (F64(stock.salt) - pond.kl * pond.kg_per_kl).abs() < 0.001
      expect (F64(stock.unexplained.salt) - pond.leaked_kg).abs() < 0.001
    }
  }
}
