// A pond's storage table, from its survey, which turns a level on its gauge into a volume.
import json { Json }
import ./units { Kilolitres, Level, Volume }

pub data Mark { level_m: Level, volume_kl: Volume }
pub Mark is Json

// The floor is at level 0, and isn't listed. The last mark is where the pond spills.
pub type Storage = List<Mark>
  where is_rising(it), "must have 1 to 100 marks, whose levels and volumes rise from above 0"

const floor = Mark { level_m: 0, volume_kl: 0 }

fn is_rising(marks: [Mark]) -> Bool {
  claim if result { rises(marks) }

  var below = floor
  for mark in marks {
    if mark.level_m <= below.level_m or mark.volume_kl <= below.volume_kl { return false }
    below = mark
  }

  1 <= marks.size <= 100
}

pub fn capacity(marks: Storage) -> Volume { marks[marks.size - 1].volume_kl }

spec fn below_mark(marks: [Mark], at: Int) -> Mark {
  if at == 0 { floor } else { marks[at - 1] }
}

// How far one point of a table is above another.
spec data Step { mm: Int, litres: Int }

spec fn Step.is_up(self) -> Bool { @mm > 0 and @litres > 0 }

spec fn rises(marks: [Mark]) -> Bool {
  marks.size > 0 and every at in 0..marks.size { step(marks, at).is_up() }
}

spec fn step(marks: [Mark], at: Int) -> Step { between(below_mark(marks, at), marks[at]) }

spec fn between(low: Mark, high: Mark) -> Step {
  Step {
    mm: high.level_m.units - low.level_m.units,
    litres: high.volume_kl.units - low.volume_kl.units,
  }
}

// No step holds more than `litres` in a depth of `mm`.
pub spec fn is_no_wider(marks: [Mark], mm: Int, litres: Int) -> Bool {
  every at in 0..marks.size { mm * step(marks, at).litres <= litres * step(marks, at).mm }
}

// What that depth holds at the step with the most volume to a millimetre, rounded up to a litre.
pub fn litres_at_widest(marks: Storage, mm: Int) -> Int {
  require 0 <= mm <= 100
  claim is_no_wider(marks, mm, result) and not is_no_wider(marks, mm, result - 1)

  var below = floor, most = 0
  for at, mark in marks {
    invariant below == below_mark(marks, at) and most >= 0
    invariant every done in 0..at { mm * step(marks, done).litres <= most * step(marks, done).mm }
    invariant most == 0 or any done in 0..at {
      mm * step(marks, done).litres > (most - 1) * step(marks, done).mm
    }

    (layer, span) = (mark.volume_kl - below.volume_kl, mark.level_m - below.level_m)
    most = max(most, (mm * layer.units).ceil_div(span.units))
    below = mark
  }

  most
}

// The volume is on the straight line from the mark below the level to the one at or above it, to
// the litre below.
pub spec fn is_volume_at(marks: [Mark], level: Level, volume: Volume) -> Bool {
  at = marks.find_where(mark => level <= mark.level_m) else return false
  (low, high) = (if at == 0 { floor } else { marks[at - 1] }, marks[at])
  span = high.level_m.units - low.level_m.units
  exact = (high.volume_kl.units - low.volume_kl.units) * (level.units - low.level_m.units)
  added = volume.units - low.volume_kl.units
  added * span <= exact < (added + 1) * span
}

// Interpolates between the marks on each side. Returns none for a level above the last one.
pub fn volume_at(marks: Storage, level: Level) -> Volume? {
  claim (result is none) == marks.all(mark => level > mark.level_m)
  claim if result is some(volume) { is_volume_at(marks, level, volume) }

  var below = floor
  for at, mark in marks {
    invariant below == if at == 0 { floor } else { marks[at - 1] }

    if level <= mark.level_m {
      (rise, span) = (level - below.level_m, mark.level_m - below.level_m)
      layer = mark.volume_kl - below.volume_kl
      return below.volume_kl + Kilolitres.units(layer.units * rise.units / span.units)
    }

    below = mark
  }

  none
}

pub spec fn is_on(marks: [Mark], point: Mark) -> Bool {
  is_volume_at(marks, point.level_m, point.volume_kl)
}

// Two levels up to `mm` apart differ by at most `litres`, however many marks lie between them, and
// although each volume was rounded down.
pub proof fn rises_at_most(marks: Storage, mm: Int, litres: Int, low: Mark, high: Mark) {
  require is_no_wider(marks, mm, litres), is_on(marks, low), is_on(marks, high)
  require 0 <= high.level_m.units - low.level_m.units <= mm
  claim high.volume_kl.units - low.volume_kl.units <= litres

  first = marks.find_where(mark => low.level_m <= mark.level_m) else return
  last = marks.find_where(mark => high.level_m <= mark.level_m) else return
  prove first <= last and litres >= 0
  (a, b) = (step(marks, first), step(marks, last))
  (from, to) = (between(below_mark(marks, first), low), between(below_mark(marks, last), high))
  if first == last {
    within_step(a, from, to, mm, litres)
  } else {
    to_top_of_step(a, from, mm, litres)
    over_steps(marks, first, last - 1, mm, litres)
    from_foot_of_step(b, to, mm, litres)
    whole = between(low, high)
    prove mm * (whole.litres - 1) < litres * whole.mm
    prove litres * whole.mm <= litres * mm
  }
}

spec fn Step.has(self, part: Step) -> Bool {
  0 <= part.mm <= @mm and part.litres * @mm <= @litres * part.mm < (part.litres + 1) * @mm
}

proof fn within_step(whole: Step, from: Step, to: Step, mm: Int, litres: Int) {
  require whole.is_up(), whole.has(from), whole.has(to), to.mm - from.mm <= mm
  require mm * whole.litres <= litres * whole.mm
  claim to.litres - from.litres <= litres
}

proof fn to_top_of_step(whole: Step, from: Step, mm: Int, litres: Int) {
  require whole.is_up(), whole.has(from), mm > 0, mm * whole.litres <= litres * whole.mm
  claim mm * (whole.litres - from.litres - 1) < litres * (whole.mm - from.mm)
}

proof fn from_foot_of_step(whole: Step, to: Step, mm: Int, litres: Int) {
  require whole.is_up(), whole.has(to), mm > 0, mm * whole.litres <= litres * whole.mm
  claim mm * to.litres <= litres * to.mm
}

proof fn over_steps(marks: [Mark], first: Int, last: Int, mm: Int, litres: Int) {
  require 0 <= first <= last < marks.size, is_no_wider(marks, mm, litres)
  claim mm * between(marks[first], marks[last]).litres
    <= litres * between(marks[first], marks[last]).mm

  if first < last { over_steps(marks, first, last - 1, mm, litres) }
}
