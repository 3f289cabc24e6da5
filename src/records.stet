// Operators record what happened, and void their mistakes.
import format { Flat }
import json { Json }
import server/db { Page, Tx }
import server/http { Created, SignedIn }
import server/owned
import server/verbs { Verbs }
import ./access { Operator }
import ./entry { Entry }
import ./journal { Note, Record }
import ./site_routes

pub fn add_routes(edit router: http.Router<Text>) {
  router.change("POST /records", add_record)
  router.change("POST /records/:id/void", void_record)
  router.query("GET /records", list_records)
}

data NewRecord is Json { at: Moment? = none, entry: Flat<Entry>, note: Note? = none }
data Added is Json { id: Int }

fn add_record(operator: Operator, edit tx: Tx, new: NewRecord) -> Created<Added> {
  at = journal.past_or_now(edit tx, new.at)
  event = new.entry.value.event(site_routes.load(edit tx))
  record = journal.add(edit tx, operator, at, new.entry.value, event, new.note)
  Created(Added { id: record.position.id })
}

data Voiding is Json { reason: Note }

fn void_record(operator: Operator, edit tx: Tx, id: Int, voiding: Voiding) {
  journal.void(edit tx, operator, id, voiding.reason)
}

data Filter is http.Query { pond_id: Int? = none, from: Moment? = none, to: Moment? = none }

data RecordView is Json { id: Int, at: Moment, entry: Flat<Entry>, filing: Flat<journal.Filing> }

fn list_records(
  _: SignedIn<Text>,
  edit tx: Tx,
  filter: Filter,
  paging: owned.Wanted<100>,
) -> Page<RecordView> {
  var rows = access.records()
  if filter.pond_id is some(id) { rows = rows.where("pond_ids @> array[{id}]") }
  if filter.from is some(from) { rows = rows.where("at >= {from}") }
  if filter.to is some(to) { rows = rows.where("at < {to}") }
  page = tx.page<Record>(rows, "at, stage, id", paging.page())
  Page {
    items: page.items.map(record => RecordView {
      id: record.position.id,
      at: record.position.at,
      entry: Flat(record.entry.value),
      filing: Flat(record.filing),
    }),
    next: page.next,
  }
}
