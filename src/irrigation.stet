// Which ponds hold water for irrigation, and which of them a schedule spoils.
import graph { Graph }
import ./pumps { Pump }
import ./schedule { Schedule }
import ./site { PondId }
import ./trial { Trial }
import ./units { Kilolitres, Salinity }

pub type Limits = Map<PondId, Salinity>

// Each irrigation pond, with its limit. `pumps` has to include those that can't run.
pub fn limits(start: Trial, pumps: [Pump]) -> Limits {
  (ids, numbers) = (start.pond_ids(), start.pond_numbers())
  var pipes = List<(Int, Int)>()
  for pump in pumps {
    if pump.route is :pond(_, to) { pipes.push((numbers[pump.from], numbers[to])) }
  }

  network = Graph.from_edges(ids.size, pipes) else panic("pipes join the site's ponds")
  var found = Limits()
  for number, id in ids {
    is_reached = network.reached([number])
    salinity = start.books.stock(id).salinity() else 0
    for pump in pumps {
      if pump.limit() is some(limit) and salinity <= 2 * limit and is_reached[numbers[pump.from]] {
        found[id] = min(found.get(id) else limit, limit)
      }
    }
  }

  found
}

// What a schedule pumps into the irrigation ponds that's above their limits.
pub data Salting {
  litres: Int = 0,
  spoiled: List<PondId> = [],
  blended_litres: Int = 0,  // What goes to the others.
}

// Water that needs a sample may take a pond over its limit, whatever the books then say.
pub fn salting(schedule: Schedule, pumps: [Pump], limits: Limits) -> Salting {
  books = schedule.trial.books
  var salty_kl = Map<PondId, F64>(), doubted = Set<PondId>()
  for run in schedule.runs {
    pump = pumps[run.pump]
    for sent in pump.deliveries() {
      if sent.excess(run.peak_salinity, limits) == 0.0 { continue }
      salty_kl.get_or_insert(sent.pond_id, 0.0) += F64(run.volume()) * sent.share
      if books.stock(pump.from).needs_sample { doubted.add(sent.pond_id) }
    }
  }

  var found = Salting {}
  for id, kl in salty_kl {
    litres = (1_000.0 * kl).round().to_int() else panic("it's no more than was pumped")
    found.litres += litres
    if books.stock(id).salinity() is some(left) and (left > limits[id] or doubted.has(id)) {
      found.spoiled.push(id)
    } else {
      found.blended_litres += litres
    }
  }

  found
}

// What spoiling some ponds costs. The water that they start with counts first.
pub data Harm { water: Kilolitres, pond_count: Int }

pub Harm is Ordered

pub fn harm(start: Trial, ids: [PondId]) -> Harm {
  Harm { water: ids.sum(id => start.books.stock(id).water), pond_count: ids.size }
}
