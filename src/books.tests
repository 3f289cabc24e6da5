const feed = PondId(1)
const clean = PondId(2)
const brine = PondId(3)
const farm = OutletId(1)

// The feed pond has 1,000 kL at 4,000 mg/L.
fn with_feed() -> Books {
  var books = Books()
  books.apply(:inflow(Inflow { pond_id: feed, volume_kl: 1_000, salinity_mg_l: 4_000 }))
  books
}

test "salt follows the water through evaporation, the plant and a release" {
  var books = with_feed()
  books.apply(:daily_evaporation(PondVolume { pond_id: feed, volume_kl: 100 }))
  books.advance(books.at + 48h)
  expect books.stock(feed).salinity() == 5_000 and books.evaporated == 200

  books.apply(:treatment(Treatment {
    feed_pond_id: feed,
    clean_pond_id: clean,
    brine_pond_id: brine,
    feed_kl: 500,
    clean_kl: 400,
    rejection_percent: 98,
  }))

  expect books.stock(clean).salinity() == 100 and books.stock(brine).salinity() == 24_600

  books.apply(:release(Release { pond_id: clean, outlet_id: farm, volume_kl: 300 }))
  expect books.released[farm] == Load { water: 300, salt: 30 }
}

test "pumping more than the books hold shows as an unexplained gain" {
  var books = with_feed()
  books.apply(:transfer(Transfer { pond_id: feed, to_pond_id: brine, volume_kl: 1_100 }))
  expect books.stock(feed).unexplained == Load { water: -100, salt: -400 }
  expect books.stock(brine).salt == 4_400
}

test "evaporation doesn't depend on how time is divided" (daily: Volume, waits: List<u16>) {
  var stepped = with_feed()
  stepped.apply(:daily_evaporation(PondVolume { pond_id: feed, volume_kl: daily }))
  var at_once = copy stepped
  for wait in waits { stepped.advance(stepped.at + Duration.from_ms(wait)) }
  at_once.advance(stepped.at)
  expect stepped.stock(feed).water == at_once.stock(feed).water
}
