// The saved records, in the order in which things happened.
import error
import json { Json }
import sql { Row }
import server/db { Tx }
import server/row
import ./access { Operator }
import ./books { Event }
import ./entry { Entry }
import ./replay { Position }

pub type Note = Text where 1 <= it.char_count() <= 1_000

pub data Filing is Json, Row {
  note: Text?,
  recorded_by: Int,
  recorded_at: Moment,
  void_reason: Text?,
  voided_by: Int?,
  voided_at: Moment?,
}

pub data Record is Row {
  position: Position,
  entry: json.AsText<Entry>,
  event: json.AsText<Event>,
  filing: Filing,
}

// Orders the events of one moment. An opening has seen none of the others, water arrives before
// it's pumped on, a level has seen both, and a sample is of the water that the level found.
// The stage is saved with each record, so a change here needs a migration.
fn stage(event: Event) -> Int {
  match event {
    :opening(_) => -1
    :inflow(_) | :rain(_) | :daily_evaporation(_) => 0
    :transfer(_) | :treatment(_) | :release(_) | :haul(_) => 1
    :level(_) => 2
    :sample(_) => 3
  }
}

// Goes by the database's clock, so that every copy of the server agrees on what's in the past.
pub fn past_or_now(edit tx: Tx, given: Moment?) -> Moment {
  now = row.required(tx.one<Moment>("select now()"))
  at = given else now
  if at < Moment.epoch() or at > now {
    fail error.new(422, "A time has to be between 1970 and now.", code: "bad_time")
  }

  at
}

pub fn add(
  edit tx: Tx,
  by: Operator,
  at: Moment,
  entry: Entry,
  event: Event,
  note: Note?,
) -> Record {
  turn = access.wait_for_turn(edit tx, by)
  record = row.required(tx.execute_one<Record>("""
    insert into {access.records_to_change(turn)} (at, stage, entry, event, pond_ids, note, recorded_by)
    values (
      {at}, {stage(event)}, {json.AsText(entry)}, {json.AsText(event)},
      {event.pond_ids()}::int8[], {note}, {by.account_id})
    returning *
    """))
  replay.rework(edit tx, turn, record.position)
  record
}

pub fn void(edit tx: Tx, by: Operator, id: Int, reason: Note) {
  turn = access.wait_for_turn(edit tx, by)
  records = access.records_to_change(turn)
  record = error.found(tx.find<Record>(records, id))
  if record.filing.voided_at is not none { fail error.conflict(code: "already_void") }
  tx.must_change("""
    update {records} set void_reason = {reason}, voided_by = {by.account_id}, voided_at = now()
    where id = {id}
    """)
  replay.rework(edit tx, turn, record.position)
}
