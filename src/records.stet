// Operators record what happened, and void their mistakes.
import format { Flat }
import json { Json }
import server/db { Page, Tx }
import server/http { Created, SignedIn }
import server/owned
import server/verbs { Verbs }
import ./access { Operator }
import ./entry { Entry }
import ./journal { Note, Record }
import ./replay { Replay }
import ./site { PondId }
import ./site_routes
import ./units { Load, Salinity }

pub fn add_routes(edit router: http.Router<Text>) {
  router.change("POST /records", add_record)
  router.change("POST /records/:id/void", void_record)
  router.query("GET /records", list_records)
}

// What a record did to one of its ponds, and how it left that pond.
data Effect {
  pond_id: PondId,
  moved: Load,  // Negative for what went out.
  unexplained: Load,
  held: Load,
  salinity_mg_l: Salinity?,
}

// `replay` mustn't have reached the record yet.
fn effects_of(edit tx: Tx, edit replay: Replay, record: Record) -> List<Effect> {
  if record.filing.voided_at is not none { return [] }
  replay.run_to(edit tx, record.position.just_before())
  var books = copy replay.books
  books.apply(record.event.value)
  record.event.value.pond_ids().map(pond_id => {
    (before, after) = (replay.books.stock(pond_id), books.stock(pond_id))
    unexplained = after.unexplained.minus(before.unexplained)
    moved = after.load().minus(before.load()).plus(unexplained)
    Effect { pond_id, moved, unexplained, held: after.load(), salinity_mg_l: after.salinity() }
  })
}

data NewRecord is Json { at: Moment? = none, entry: Flat<Entry>, note: Note? = none }
data Added is Json { id: Int, effects: List<Effect> }

fn add_record(operator: Operator, edit tx: Tx, new: NewRecord) -> Created<Added> {
  at = journal.past_or_now(edit tx, new.at)
  event = new.entry.value.event(site_routes.load(edit tx))
  record = journal.add(edit tx, operator, at, new.entry.value, event, new.note)
  var replay = Replay()
  Created(Added { id: record.position.id, effects: effects_of(edit tx, edit replay, record) })
}

data Voiding is Json { reason: Note }

fn void_record(operator: Operator, edit tx: Tx, id: Int, voiding: Voiding) {
  journal.void(edit tx, operator, id, voiding.reason)
}

data Filter is http.Query { pond_id: Int? = none, from: Moment? = none, to: Moment? = none }

data RecordView is Json {
  id: Int,
  at: Moment,
  entry: Flat<Entry>,
  filing: Flat<journal.Filing>,
  effects: List<Effect>,
}

fn list_records(
  _: SignedIn<Text>,
  edit tx: Tx,
  filter: Filter,
  paging: owned.Wanted<100>,
) -> Page<RecordView> {
  var rows = access.records()
  if filter.pond_id is some(id) { rows = rows.where("pond_ids @> array[{id}]") }
  if filter.from is some(from) { rows = rows.where("at >= {from}") }
  if filter.to is some(to) { rows = rows.where("at < {to}") }
  page = tx.page<Record>(rows, "at, stage, id", paging.page())
  var replay = Replay()
  Page {
    items: page.items.map(record => RecordView {
      id: record.position.id,
      at: record.position.at,
      entry: Flat(record.entry.value),
      filing: Flat(record.filing),
      effects: effects_of(edit tx, edit replay, record),
    }),
    next: page.next,
  }
}
