import ./books { Inflow, PondVolume, Sample, Transfer, Treatment }

const pond_id = PondId(1)
const other = PondId(2)
const third = PondId(3)

fn day(n: Int) -> Moment { Moment.epoch() + 24h * n }

fn logged(history: [(Moment, Event)], until: Moment = day(99)) -> Logbook {
  var books = Books(), logbook = Logbook()
  for (at, event) in history {
    if at >= until { break }
    books.advance(at)
    logbook.enter(edit books, event)
  }

  logbook
}

// Like `replay.stretch`, for a history that's in a list.
pub fn stretch_of(
  history: [(Moment, Event)],
  from: Moment = day(0),
  to: Moment = day(99),
) -> Stretch {
  Stretch(from, logged(history, from), logged(history, to), ids => Map.of(ids, id => {
    next = history.find_where(
      ((at, event)) => at >= from and event is :level(found) and found.pond_id == id
    ) else panic("its span ends in the period")
    (id, logged(history[..next + 1], to).latest_level(id) else panic("it was just read"))
  }))
}

fn opening(volume_kl: Kilolitres, salinity_mg_l: Salinity) -> Event {
  :opening(Inflow { pond_id, volume_kl, salinity_mg_l })
}

fn level(volume_kl: Kilolitres) -> Event { :level(PondVolume { pond_id, volume_kl }) }
fn sample(salinity_mg_l: Salinity) -> Event { :sample(Sample { pond_id, salinity_mg_l }) }

fn days<Reading: Plain>(span: Span<Reading>?) -> Text {
  found = span else return "none"
  "{found.from.seconds() / 86_400}-{found.to.seconds() / 86_400}"
}

test "a span starts at the opening, or else before the period, or else in it" {
  history: List<(Moment, Event)> = [
    (day(1), level(9)),
    (day(3), level(9)),
    (day(5), opening(9, 0)),
    (day(7), level(9)),
    (day(9), level(9)),
  ]
  for (from, to, span) in [
    (0, 3, "none"),
    (0, 4, "1-3"),
    (2, 4, "1-3"),
    (4, 5, "none"),
    (4, 6, "none"),
    (0, 10, "5-9"),
    (5, 8, "5-7"),
    (7, 10, "5-9"),
    (8, 10, "7-9"),
    (10, 11, "none"),
  ] {
    expect days(stretch_of(history, day(from), day(to)).water(pond_id)) == span
  }
}

test "two readings of one moment make no span, and a sample of a crust is no reading" {
  history: List<(Moment, Event)> = [
    (day(1), opening(10, 400_000)),
    (day(1), level(10)),
    (day(2), sample(400_000)),
    (day(3), level(9)),
    (day(4), sample(1)),
  ]
  expect days(stretch_of(history, to: day(2)).water(pond_id)) == "none"
  expect days(stretch_of(history).salt(pond_id)) == "1-2"
}

test "only the water that a pond had counts as evaporated" {
  history: List<(Moment, Event)> = [
    (day(1), opening(25, 0)),
    (day(1), :daily_evaporation(PondVolume { pond_id, volume_kl: 10 })),
    (day(8), :rain(PondVolume { pond_id, volume_kl: 15 })),
    (day(9), level(4)),
  ]
  expect stretch_of(history).water(pond_id)?.last
    == WaterReading { lost: 1, metered: 0, rain: 15, evaporated: 35, dry_levels: 0 }
}

test "a plant's water of unknown salinity is logged for each pond that gets any" {
  (feed_kl, clean_kl, clean_count, brine_count) = each((0, 0, 0, 0), (5, 0, 0, 1), (5, 4, 1, 1))
  run = Treatment {
    feed_pond_id: pond_id,
    clean_pond_id: other,
    brine_pond_id: third,
    feed_kl: Kilolitres(feed_kl),
    clean_kl: Kilolitres(clean_kl),
    rejection_percent: 98,
  }

  logbook = logged([(day(1), level(10)), (day(2), :treatment(run))])
  expect [pond_id, other, third].map(id => logbook.log(id).unsampled_inflows)
    == [0, clean_count, brine_count]
}

test "more salt can be pumped to and fro than the books could hold" {
  var history: List<(Moment, Event)> = [(day(1), opening(100_000_000, 400_000))]
  for _ in 0..200 {
    history.push(
      (day(2), :transfer(Transfer { pond_id, to_pond_id: other, volume_kl: 100_000_000 }))
    )
    history.push(
      (day(2), :transfer(Transfer { pond_id: other, to_pond_id: pond_id, volume_kl: 100_000_000 }))
    )
  }

  saved = bytes.try_decode<Logbook>(bytes.encode(logged(history))) else panic("it reads back")
  expect saved.log(pond_id).moved_mg == i128(400) * 40_000_000_000_000_000
}
