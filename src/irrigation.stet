// Which ponds hold water for irrigation, and which of them a schedule spoils.
import graph { Graph }
import ./pumps { Pump }
import ./schedule { Schedule }
import ./site { PondId }
import ./trial { Trial }
import ./units { Kilolitres, Salinity }

pub type Limits = Map<PondId, Salinity>

// Each irrigation pond, with its limit. `pumps` has to include those that can't run.
pub fn limits(start: Trial, pumps: [Pump]) -> Limits {
  numbers = start.pond_numbers()
  var pipes = List<(Int, Int)>()
  for pump in pumps {
    if pump.route is :pond(_, to) { pipes.push((numbers[pump.from], numbers[to])) }
  }

  network = Graph.from_edges(numbers.size, pipes) else panic("pipes join the site's ponds")
  var found = Limits()
  for id, number in numbers {
    is_reached = network.reached([number])
    salinity = start.books.stock(id).salinity() else 0
    for pump in pumps {
      if pump.limit() is some(limit) and salinity <= 2 * limit and is_reached[numbers[pump.from]] {
        found[id] = min(found.get(id) else limit, limit)
      }
    }
  }

  found
}

// The irrigation ponds that it spoils, each with the kilolitres above its limit that are pumped in.
// Water that needs a sample may take a pond over its limit, whatever the books then say.
pub fn spoiled(schedule: Schedule, pumps: [Pump], limits: Limits) -> Map<PondId, F64> {
  books = schedule.trial.books
  var salty_kl = Map<PondId, F64>(), doubted = Set<PondId>()
  for run in schedule.runs {
    pump = pumps[run.pump]
    for sent in pump.deliveries() {
      if sent.excess(run.peak_salinity, limits) == 0.0 { continue }
      salty_kl.get_or_insert(sent.pond_id, 0.0) += F64(run.volume()) * sent.share
      if books.stock(pump.from).needs_sample { doubted.add(sent.pond_id) }
    }
  }

  salty_kl.retain((id, _) => {
    books.stock(id).salinity() is some(salinity) and (salinity > limits[id] or doubted.has(id))
  })

  salty_kl
}

// What spoiling these ponds costs: first the water that they start with, and then how many they
// are.
pub fn harm(start: Trial, ids: [PondId]) -> (Kilolitres, Int) {
  (ids.sum(id => start.books.stock(id).water), ids.size)
}
