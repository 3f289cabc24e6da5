// Works out the books from the records. They're replayed in the order that they happened, so it
// doesn't matter how late one was entered.
//
// A checkpoint of the books is saved after each full batch, so a read replays one batch at most.
import bytes
import json
import sql { Row }
import server/db { Tx }
import ./access { Turn }
import ./books { Books, Event }
import ./logbook { Logbook, Stretch, WaterReading }
import ./site { PondId }

// A place in the order of the records.
pub data Position is Row { at: Moment, stage: Int, id: Int }

pub fn start_of(at: Moment) -> Position { Position { at, stage: Int.min_value(), id: 0 } }
pub fn end_of(at: Moment) -> Position { Position { at, stage: Int.max_value(), id: 0 } }
pub fn Position.just_before(self) -> Position { Position { ..self, id: @id - 1 } }

// The books and the logbook after every record up to and including `position`.
pub type Replay { pub readonly books: Books, pub readonly logbook: Logbook, position: Position }

pub fn Replay.new() -> Replay {
  Replay { books: Books(), logbook: Logbook(), position: start_of(Moment.epoch()) }
}

const batch_size = 500

data Step is Row { position: Position, event: json.AsText<Event> }

// A change to the books' or the logbook's arithmetic needs a new edition, and a migration that
// deletes the checkpoints and accepts only that edition's.
const current_edition = 7

data Checkpoint is Row {
  position: Position,
  books: json.AsText<Books>,
  logbook: List<u8>,  // As JSON, it made a late record take half as long again.
  edition: Int = current_edition,
}

// Moves to the last checkpoint that's on the way to `end`, if there's one.
fn Replay.skip_toward(edit self, edit tx: Tx, end: Position) {
  start = @position
  checkpoint = tx.one<Checkpoint>("""
    select * from {access.checkpoints()}
    where (at, stage, id) > ({start.at}, {start.stage}, {start.id})
      and (at, stage, id) <= ({end.at}, {end.stage}, {end.id})
    order by at desc, stage desc, id desc limit 1
    """)
    else return
  self = Replay {
    books: checkpoint.books.value,
    logbook: bytes.try_decode<Logbook>(checkpoint.logbook) else panic("this edition wrote it"),
    position: checkpoint.position,
  }
}

pub fn Replay.run_to(edit self, edit tx: Tx, end: Position) {
  @skip_toward(edit tx, end)
  while @run_batch(edit tx, end) {}
  @books.advance(end.at)
  @position = end
}

// Returns whether the batch was full, so that there may be more.
fn Replay.run_batch(edit self, edit tx: Tx, end: Position) -> Bool {
  start = @position
  steps = tx.all<Step>("""
    select at, stage, id, event from {access.records()}
    where voided_at is null
      and (at, stage, id) > ({start.at}, {start.stage}, {start.id})
      and (at, stage, id) <= ({end.at}, {end.stage}, {end.id})
    order by at, stage, id limit {batch_size}
    """)
  for step in steps {
    @books.advance(step.position.at)
    @logbook.enter(edit @books, step.event.value)
    @books.check_range()
    @position = step.position
  }

  steps.size == batch_size
}

fn replay_to(edit tx: Tx, position: Position) -> Replay {
  var replay = Replay()
  replay.run_to(edit tx, position)
  replay
}

pub fn books_at(edit tx: Tx, position: Position) -> Books { replay_to(edit tx, position).books }

pub fn stretch(edit tx: Tx, from: Moment, end: Position) -> Stretch {
  var replay = replay_to(edit tx, start_of(from))
  Stretch(from, replay.logbook, replay_to(edit tx, end).logbook, ids => {
    var readings = Map<PondId, WaterReading>()
    for level in first_levels(edit tx, ids, from) {
      replay.run_to(edit tx, level.position)
      readings[level.pond_id] =
        replay.logbook.latest_level(level.pond_id) else panic("it was just read")
    }

    readings
  })
}

data PondLevel is Row { pond_id: PondId, position: Position }

// Each of these ponds' first from that time on, in the order of the records.
fn first_levels(edit tx: Tx, ids: List<PondId>, from: Moment) -> List<PondLevel> {
  if ids.is_empty() { return [] }
  tx.all<PondLevel>("""
    select pond_id, at, stage, id from unnest({ids}::int8[]) wanted (pond_id), lateral (
      select at, stage, id from {access.records()}
      where event ->> 'kind' = 'level' and voided_at is null
        and pond_ids = array[wanted.pond_id] and at >= {from}
      order by at, id limit 1) level
    order by at, id
    """)
}

// Makes the checkpoints afresh from a record that has been added or voided. Fails if the books can
// no longer be worked out.
pub fn rework(edit tx: Tx, turn: Turn, changed: Position) {
  tx.execute("""
    delete from {access.checkpoints_to_change(turn)}
    where (at, stage, id) >= ({changed.at}, {changed.stage}, {changed.id})
    """)

  end = end_of_records(edit tx) else panic("a record was just written")
  var replay = Replay()
  replay.skip_toward(edit tx, changed)
  while replay.save_batch(edit tx, turn, end) {}
}

// Adds the checkpoint that's due after the last one. Returns false if none is due.
pub fn add_checkpoint(edit tx: Tx, turn: Turn) -> Bool {
  end = end_of_records(edit tx) else return false
  var replay = Replay()
  replay.skip_toward(edit tx, end)
  replay.save_batch(edit tx, turn, end)
}

fn end_of_records(edit tx: Tx) -> Position? {
  end_of(try tx.one<Moment>("select at from {access.records()} order by at desc limit 1"))
}

// Like `run_batch`, and saves a checkpoint after a full one.
fn Replay.save_batch(edit self, edit tx: Tx, turn: Turn, end: Position) -> Bool {
  if not @run_batch(edit tx, end) { return false }
  checkpoint = Checkpoint {
    position: @position,
    books: json.AsText(copy @books),
    logbook: bytes.encode(@logbook),
  }

  tx.insert(access.checkpoints_to_change(turn), checkpoint)
  true
}
