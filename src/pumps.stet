// Pipes and plants, as the planner sees them.
import ./site { OutletId, Pipe, PipeId, Plant, PlantId, PondId, Site }
import ./units { Salinity, Volume, Water }

pub type Route = pond(PipeId, PondId) | outlet(PipeId, OutletId, Salinity) | plant(PlantId, Plant)

pub data Pump { name: Text, from: PondId, route: Route, kl_per_hour: Volume }
  where if route is :plant(_, plant) { plant.feed_pond_id == from }

// It's one of the site's pipes or plants, with the site's ends, rate and limit.
pub spec fn Pump.is_on(self, site: Site) -> Bool {
  match @route {
    :plant(id, plant) =>
      site.plants.get(id) is some(built) and built == plant and @kl_per_hour == plant.kl_per_hour
    :pond(id, to) => site.pipes.get(id) is some(pipe) and @draws_as(pipe) and pipe.to_pond_id == to
    :outlet(id, to, limit) => site.pipes.get(id) is some(pipe)
      and @draws_as(pipe)
      and pipe.outlet_id == to
      and site.outlets.get(to) is some(outlet)
      and limit == outlet.salinity_limit_mg_l
  }
}

spec fn Pump.draws_as(self, pipe: Pipe) -> Bool {
  @from == pipe.pond_id and @kl_per_hour == pipe.kl_per_hour
}

pub fn Pump.pipe_id(self) -> PipeId? {
  if @route is :pond(id, _) | :outlet(id, _, _) { id } else { none }
}

pub fn Pump.plant_id(self) -> PlantId? {
  if @route is :plant(id, _) { id } else { none }
}

// No pipe or plant is listed twice, which would let it run at twice its rate.
pub spec fn are_distinct(pumps: [Pump]) -> Bool {
  every i in 0..pumps.size {
    every j in 0..i {
      pumps[i].pipe_id() != pumps[j].pipe_id() or pumps[i].plant_id() != pumps[j].plant_id()
    }
  }
}

// The outlets' come last, so that an hour's releases are decided once its other flows are known.
pub fn of_site(site: Site) -> List<Pump> {
  claim result.size == site.plants.size + site.pipes.size
  claim every pump in result { pump.is_on(site) }
  claim are_distinct(result)

  var pumps = site.plants.map((id, plant) => Pump {
    name: plant.name,
    from: plant.feed_pond_id,
    route: :plant(id, plant),
    kl_per_hour: plant.kl_per_hour,
  })

  for id, pipe in site.pipes {
    invariant every pump in pumps {
      if pump.pipe_id() is some(listed) { not _rest.has(listed) }
    }

    route: Route = if pipe.outlet_id is some(outlet_id) {
      :outlet(id, outlet_id, site.outlets[outlet_id].salinity_limit_mg_l)
    } else {
      :pond(id, pipe.to_pond_id else panic("a pipe leads somewhere"))
    }

    pumps.push(Pump { name: pipe.name, from: pipe.pond_id, route, kl_per_hour: pipe.kl_per_hour })
  }

  pumps.sort_by(pump => pump.limit() is not none)
  pumps
}

// The salinity limit, if it leads to an outlet.
pub fn Pump.limit(self) -> Salinity? {
  if @route is :outlet(_, _, limit) { limit } else { none }
}

// The ponds that the counted releases draw from, each with the strictest of its outlets' limits.
// `is_counted` is given a release's place in the list, its pump and its limit.
pub fn release_limits(
  pumps: [Pump],
  is_counted: fn(Int, Pump, Salinity) -> Bool,
) -> Map<PondId, Salinity> {
  var limits = Map<PondId, Salinity>()
  for at, pump in pumps {
    if pump.limit() is some(limit) and is_counted(at, pump, limit) {
      limits[pump.from] = min(limits.get(pump.from) else limit, limit)
    }
  }

  limits
}

// A pond's share of what's pumped, and how many times saltier that is than the feed.
pub data Delivery { pond_id: PondId, share: F64, concentration: F64 }

// How many mg/L it's above its pond's limit, or 0 if it's within it or there's none.
pub fn Delivery.excess(self, feed: Salinity, limits: Map<PondId, Salinity>) -> F64 {
  limit = limits.get(@pond_id) else return 0.0
  max(F64(feed) * @concentration - F64(limit), 0.0)
}

pub fn Pump.deliveries(self) -> List<Delivery> {
  match @route {
    :pond(_, pond_id) => [Delivery { pond_id, share: 1.0, concentration: 1.0 }]
    :outlet(_, _, _) => []
    :plant(_, plant) => plant_deliveries(plant, F64(plant.recovery_percent) / 100.0)
  }
}

// Like `deliveries`, with a plant's clean water in whole litres, as the books will have it.
pub fn Pump.deliveries_of(self, volume: Water) -> List<Delivery> {
  require volume > 0

  :plant(_, plant) = @route else return @deliveries()
  plant_deliveries(plant, F64(plant.clean_water(volume)) / F64(volume))
    .filter(sent => sent.share > 0.0)
}

fn plant_deliveries(plant: Plant, recovery: F64) -> List<Delivery> {
  passage = F64(100 - plant.rejection_percent) / 100.0
  [
    Delivery { pond_id: plant.clean_pond_id, share: recovery, concentration: passage },
    Delivery {
      pond_id: plant.brine_pond_id,
      share: 1.0 - recovery,
      concentration: (1.0 - recovery * passage) / (1.0 - recovery),
    },
  ]
}

// What a pond gains for each kilolitre that the pump moves.
pub fn Pump.net_inflow(self, id: PondId) -> F64 {
  if @from == id { return -1.0 }
  @deliveries().filter(sent => sent.pond_id == id).sum(sent => sent.share)
}

// Whether it would send any of these ponds water above that pond's limit.
pub fn Pump.delivers_above_limit(self, feed: Salinity, limits: Map<PondId, Salinity>) -> Bool {
  @deliveries().any(sent => sent.excess(feed, limits) > 0.0)
}
