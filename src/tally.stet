// What each thing that can happen does to one pond, in exact litres and milligrams. Only claims use
// this. The books are proved to follow it, so it mustn't share their code.

const most_mg_per_litre = 400_000

// Water on its way from one place to another.
pub spec data Flow { litres: Int, mg: Int = 0, needs_sample: Bool = false }

// The flow, for the pond that it goes to, and nothing for any other.
pub spec fn Flow.only_if(self, arrives: Bool) -> Flow {
  if arrives { self } else { Flow { litres: 0 } }
}

// The clean water that a plant makes of this feed. `rejection` is in hundredths of a percent.
pub spec fn Flow.clean(self, litres: Int, rejection: Int) -> Flow {
  if litres <= 0 or @litres <= 0 { return Flow { litres: 0 } }
  Flow { ..self, litres, mg: @mg * litres / @litres * (10_000 - rejection) / 10_000 }
}

// The brine is all the rest.
pub spec fn Flow.brine(self, clean: Flow) -> Flow {
  Flow { ..self, litres: @litres - clean.litres, mg: @mg - clean.mg }
}

pub spec data Tally {
  litres: Int,
  mg: Int,
  lost_litres: Int,
  lost_mg: Int,
  missing_litres: Int,             // Lost since the salt was last measured.
  missing_since_haul_litres: Int,  // How much of that went since the last haul.
  needs_sample: Bool,
  has_crust_sample: Bool,  // It was crusted at its last sample, and hasn't been opened since.
  needs_level: Bool,       // It has had neither an opening nor a level.
}

pub spec fn Tally.is_crusted(self) -> Bool { @mg > @litres * most_mg_per_litre }

// The salt that's dissolved in this much of the pond's water.
pub spec fn Tally.mg_in(self, litres: Int) -> Int {
  if @litres <= 0 { 0 } else { min(@mg, @litres * most_mg_per_litre) * litres / @litres }
}

// A sample of a crusted pond lapses when the crust goes.
spec fn Tally.lapsed(self) -> Tally {
  Tally { ..self, needs_sample: @needs_sample or (@has_crust_sample and not @is_crusted()) }
}

pub spec fn Tally.filled(self, flow: Flow) -> Tally {
  Tally {
    ..self,
    litres: @litres + flow.litres,
    mg: @mg + flow.mg,
    needs_sample: @needs_sample or flow.needs_sample,
  }.lapsed()
}

pub spec fn Tally.evaporated(self, litres: Int) -> Tally {
  Tally { ..self, litres: max(@litres - litres, 0) }
}

pub spec fn Tally.outflow(self, litres: Int) -> Flow {
  if litres <= 0 { return Flow { litres: 0 } }
  Flow { litres, mg: @mg_in(litres), needs_sample: @needs_sample }
}

pub spec fn Tally.drawn(self, litres: Int) -> Tally {
  if litres <= 0 or @litres <= 0 { return self }
  Tally {
    ..self,
    litres: @litres - litres,
    mg: @mg - @mg_in(litres),
    missing_litres: @missing_litres - @missing_litres * litres / @litres,
    missing_since_haul_litres: @missing_since_haul_litres
      - @missing_since_haul_litres * litres / @litres,
  }
}

// Only solid salt can be dug out. If the weighbridge finds more than that, the rest is a gain.
pub spec fn Tally.hauled(self, mg: Int) -> Tally {
  left = max(@mg - mg, min(@mg, @litres * most_mg_per_litre))
  missing_since_haul_litres = if mg > 0 { 0 } else { @missing_since_haul_litres }
  Tally {
    ..self,
    mg: left,
    lost_mg: @lost_mg + @mg - mg - left,
    missing_since_haul_litres,
  }.lapsed()
}

// Water that goes missing leaves its salt, and comes back without any. Water beyond that is as
// salty as the pond. The salinity is unknown if there's over a tenth more than it held plus what
// has gone missing since the last haul.
pub spec fn Tally.found_to_hold(self, litres: Int) -> Tally {
  known = @litres + @missing_litres
  found_mg = if litres <= known { 0 } else { Tally { ..self, litres: known }.mg_in(litres - known) }
  Tally {
    ..self,
    litres,
    mg: @mg + found_mg,
    lost_litres: @lost_litres + @litres - litres,
    lost_mg: @lost_mg - found_mg,
    missing_litres: max(known - litres, 0),
    missing_since_haul_litres: max(@litres + @missing_since_haul_litres - litres, 0),
    needs_sample: @needs_sample or 10 * litres > 11 * (@litres + @missing_since_haul_litres),
  }.lapsed()
}

pub spec fn Tally.gauged(self, litres: Int) -> Tally {
  Tally { ..@found_to_hold(litres), needs_level: false }
}

// As a plan takes it. A pond that nobody has gauged may hold anything.
pub spec fn Tally.doubted_if_ungauged(self) -> Tally {
  Tally { ..self, needs_sample: @needs_sample or @needs_level }
}

// A meter that reads more than the books hold shows that the pond had that much.
pub spec fn Tally.metered(self, litres: Int) -> Tally {
  if litres > @litres { @found_to_hold(litres) } else { self }
}

pub spec fn Tally.sampled(self, mg_per_litre: Int) -> Tally {
  if @is_crusted() {
    return Tally { ..self, needs_sample: false, has_crust_sample: true }
  }

  mg = @litres * mg_per_litre
  Tally {
    ..self,
    mg,
    lost_mg: @lost_mg + @mg - mg,
    missing_litres: 0,
    missing_since_haul_litres: 0,
    needs_sample: @litres == 0,
    has_crust_sample: false,
  }
}

// What the opening lacks, of water or of salt, is the pond's loss.
pub spec fn Tally.opened(self, litres: Int, mg_per_litre: Int) -> Tally {
  Tally {
    litres,
    mg: litres * mg_per_litre,
    lost_litres: @lost_litres + max(@litres - litres, 0),
    lost_mg: @lost_mg + max(@mg - litres * mg_per_litre, 0),
    missing_litres: 0,
    missing_since_haul_litres: 0,
    needs_sample: false,
    has_crust_sample: false,
    needs_level: false,
  }
}
