// Works out the books from the records. They're replayed in the order that they happened, so it
// doesn't matter how late one was entered.
import json
import sql { Row }
import server/db { Tx }
import ./access
import ./books { Books, Event }

// A place in the order of the records.
pub data Position is Row { at: Moment, stage: Int, id: Int }

pub fn start_of(at: Moment) -> Position { Position { at, stage: -1, id: 0 } }
pub fn end_of(at: Moment) -> Position { Position { at, stage: Int.max_value(), id: 0 } }
pub fn Position.just_before(self) -> Position { Position { ..self, id: @id - 1 } }

// The books after every record up to and including `position`.
pub type Replay { pub readonly books: Books, position: Position }

pub fn Replay.new() -> Replay {
  Replay { books: Books(), position: start_of(Moment.epoch()) }
}

const batch_size = 500

data Step is Row { position: Position, event: json.AsText<Event> }

pub fn Replay.run_to(edit self, edit tx: Tx, end: Position) {
  while @run_batch(edit tx, end) {}
  @books.advance(end.at)
  @position = end
}

// Returns whether the batch was full, so that there may be more.
fn Replay.run_batch(edit self, edit tx: Tx, end: Position) -> Bool {
  start = @position
  steps = tx.all<Step>("""
    select at, stage, id, event from {access.records()}
    where voided_at is null
      and (at, stage, id) > ({start.at}, {start.stage}, {start.id})
      and (at, stage, id) <= ({end.at}, {end.stage}, {end.id})
    order by at, stage, id limit {batch_size}
    """)
  for step in steps {
    @books.advance(step.position.at)
    @books.apply(step.event.value)
    @books.check_range()
    @position = step.position
  }

  steps.size == batch_size
}

pub fn books_at(edit tx: Tx, position: Position) -> Books {
  var replay = Replay()
  replay.run_to(edit tx, position)
  replay.books
}

// Follows each change to the records, and fails if the books can no longer be worked out.
pub fn rework(edit tx: Tx) {
  last = tx.one<Moment>("select at from {access.records()} order by at desc limit 1")
    else panic("a record was just written")
  _ = books_at(edit tx, end_of(last))
}
