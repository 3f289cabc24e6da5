// Where the salt lies, what can't be explained, and which ponds leak.
import error
import format { Flat }
import json { Json }
import server/db { Tx }
import server/http { SignedIn }
import server/verbs { Verbs }
import ./books { Sent }
import ./journal
import ./leaks { Finding }
import ./replay { Position }
import ./site { OutletId, Pond, PondId }
import ./site_routes
import ./stock { Stock }
import ./units { Kilograms, Kilolitres, Load, Salinity, total }

pub fn add_routes(edit router: http.Router<Text>) {
  router.query("GET /balance", show_balance)
  router.query("GET /losses", show_losses)
  router.query("GET /leaks", show_leaks)
}

data Balance is Json {
  at: Moment,
  opening: Load,
  wells: Load,
  rain_kl: Kilolitres,
  held: Load,
  released: Load,
  unexplained: Load,
  evaporated_kl: Kilolitres,
  ponds: List<PondBalance>,
  outlets: List<OutletBalance>,
}

data PondBalance {
  pond_id: PondId,
  name: Text,
  water_kl: Kilolitres,
  salt_kg: Kilograms,
  solid_salt_kg: Kilograms,
  salinity_mg_l: Salinity?,
  needs_sample: Bool,
  room_kl: Kilolitres,
  unexplained: Load,
}

data OutletBalance { outlet_id: OutletId, name: Text, released: Flat<Sent> }

fn pond_balance(pond_id: PondId, pond: Pond, stock: Stock) -> PondBalance {
  PondBalance {
    pond_id,
    name: pond.name,
    water_kl: stock.water,
    salt_kg: stock.salt,
    solid_salt_kg: stock.salt - stock.dissolved(),
    salinity_mg_l: stock.salinity(),
    needs_sample: stock.needs_sample,
    room_kl: pond.capacity() - stock.water,
    unexplained: stock.unexplained,
  }
}

data When is http.Query { at: Moment? = none }

fn show_balance(_: SignedIn<Text>, edit tx: Tx, when: When) -> Balance {
  site = site_routes.load(edit tx)
  at = journal.past_or_now(edit tx, when.at)
  books = replay.books_at(edit tx, replay.end_of(at))
  ponds = site.ponds.map((id, pond) => pond_balance(id, pond, books.stock(id)))
  outlets = site.outlets.map((outlet_id, outlet) => OutletBalance {
    outlet_id,
    name: outlet.name,
    released: Flat(books.sent_to(outlet_id)),
  })

  Balance {
    at,
    opening: books.opening,
    wells: books.wells,
    rain_kl: books.rain,
    held: total(ponds.map(pond => Load { water: pond.water_kl, salt: pond.salt_kg })),
    released: total(outlets.map(outlet => outlet.released.value.load())),
    unexplained: total(ponds.map(pond => pond.unexplained)),
    evaporated_kl: books.evaporated,
    ponds,
    outlets,
  }
}

data Period is http.Query { from: Moment? = none, to: Moment? = none }

// When it begins, and where it ends in the order of the records.
fn Period.bounds(self, edit tx: Tx) -> (Moment, Position) {
  from = journal.past_or_now(edit tx, @from else Moment.epoch())
  to = journal.past_or_now(edit tx, @to)
  if from > to {
    fail error.new(422, "A period can't end before it begins.", code: "bad_time")
  }

  (from, if @to is none { replay.end_of(to) } else { replay.start_of(to) })
}

data Loss { pond_id: PondId, name: Text, lost: Flat<Load> }
data Losses is Json { total: Load, ponds: List<Loss> }

fn show_losses(_: SignedIn<Text>, edit tx: Tx, period: Period) -> Losses {
  (from, end) = period.bounds(edit tx)
  before = replay.books_at(edit tx, replay.start_of(from))
  after = replay.books_at(edit tx, end)
  var ponds = List<Loss>()
  for pond_id, pond in site_routes.load(edit tx).ponds {
    lost = after.stock(pond_id).unexplained.minus(before.stock(pond_id).unexplained)
    if lost != (Load {}) {
      ponds.push(Loss { pond_id, name: pond.name, lost: Flat(lost) })
    }
  }

  ponds.sort_by(loss => (-loss.lost.value.salt, -loss.lost.value.water))
  Losses { total: total(ponds.map(loss => loss.lost.value)), ponds }
}

data Leaks is Json { ponds: List<Finding> }

fn show_leaks(_: SignedIn<Text>, edit tx: Tx, period: Period) -> Leaks {
  (from, end) = period.bounds(edit tx)
  stretch = replay.stretch(edit tx, from, end)
  var ponds = site_routes.load(edit tx).ponds.map((id, pond) => leaks.judge(id, pond, stretch))
  ponds.sort_by(pond => (not pond.leaking, Int(pond.pond_id)))
  Leaks { ponds }
}
