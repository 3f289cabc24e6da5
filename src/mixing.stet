// The saltiest that each pond can get while a plan runs. The books take an hour's flows in turn,
// but pumps run side by side, so salt can cross several ponds sooner than the books have it, and
// water evaporates even as it passes through. This follows steady flows through well-mixed ponds,
// and takes each at its worst for the whole hour.
import ./forecast { Well }
import ./pumps { Pump }
import ./site { PondId }
import ./stock { Stock }
import ./trial { Trial }
import ./units { Kilolitres, Salinity, Volume, Water, saturation }

// A flow from a pond is some multiple of that pond's salinity.
type Source = well(Salinity) | pond(PondId, F64)
data Inlet { source: Source, kl: F64 }

// A pond's salinity at the end of an hour is `base`, plus `per_gram` for each gram that flows in.
data Blend { base: F64 = 0.0, per_gram: F64 = 0.0 }

// One pond over one hour. A gram in a kilolitre is 1 mg/L.
type Basin {
  brim: Volume,

  // At the start of the hour. The books may have a little more water, since they evaporate none
  // that reaches a dry pond until the next hour.
  grams: F64,
  water: Water,

  // Once `find_peaks` is called, this covers all of the hour.
  needs_sample: Bool = false,

  evaporating: Water = 0,
  booked: Water = 0,  // What the books hold once the pond has overflowed and evaporated.
  releasing: Water = 0,
  inlets: List<Inlet> = [],
  blend: Blend = Blend {},  // If all of `releasing` leaves.
  peak: F64 = 0.0,
}

pub type Mixing { basins: Map<PondId, Basin> }

const saturated = F64(saturation)

// In mg/L. A smaller difference is only the floats' rounding.
const tolerance = 1e-6

// A peak that's still rising after this many rounds is taken to reach saturation.
const most_rounds = 50

pub fn Mixing.new(trial: Trial) -> Mixing {
  var basins = Map<PondId, Basin>()
  for id, brim in trial.brims {
    stock = trial.books.stock(id)
    full = Basin {
      brim,
      grams: F64(stock.salt) * 1_000.0 + unknown_grams(stock),
      water: stock.water,
    }

    overflow = max(stock.water - brim, 0)
    basins[id] = Basin {
      brim,
      grams: max(full.grams - full.start_salinity() * F64(overflow), 0.0),
      water: min(stock.water, brim),
    }
  }

  Mixing { basins }
}

// A sampled crust's pond counts as saturated however much flows in, since it then needs a sample.
fn unknown_grams(stock: Stock) -> F64 {
  if stock.has_crust_sample { return F64.infinity() }
  if stock.needs_sample { F64(stock.water) * saturated } else { 0.0 }
}

// Until `find_peaks` is called, this is the salinity at the start of the hour.
pub fn Mixing.peak(self, id: PondId) -> Salinity {
  (@basins[id].peak - tolerance).ceil().to_int(0, saturation) else panic("it's at most saturated")
}

// Whether the pond may go to an outlet with this limit, all through the hour.
pub fn Mixing.meets(self, id: PondId, limit: Salinity) -> Bool {
  @peak(id) <= limit and (limit == saturation or not @basins[id].needs_sample)
}

// Call this before the trial's ponds overflow and evaporate.
pub fn Mixing.begin_hour(edit self, trial: Trial) {
  for id, edit basin in @basins {
    evaporating = trial.books.evaporation(id, trial.books.at + 1h)
    booked = max(min(trial.books.stock(id).water, basin.brim) - evaporating, 0)
    basin = Basin {
      brim: basin.brim,
      grams: basin.grams,
      water: basin.water,
      needs_sample: basin.needs_sample,
      evaporating,
      booked,
    }

    basin.peak = basin.start_salinity()
  }
}

pub fn Mixing.add_well(edit self, well: Well) {
  if well.kl_per_hour == 0 { return }
  inlet = Inlet { source: :well(well.salinity_mg_l), kl: F64(well.kl_per_hour) }
  @basins[well.pond_id].inlets.push(inlet)
}

// The peaks still hold if it then moves less than `most`.
pub fn Mixing.add_release(edit self, from: PondId, most: Water) { @basins[from].releasing += most }

pub fn Mixing.add_pump(edit self, pump: Pump, volume: Water) {
  if volume == 0 { return }
  for sent in pump.deliveries_of(volume) {
    inlet = Inlet { source: :pond(pump.from, sent.concentration), kl: F64(volume) * sent.share }
    @basins[sent.pond_id].inlets.push(inlet)
  }
}

// The trial has to have all of the hour's flows but its releases. Each round carries the peaks at
// least one pond further downstream.
pub fn Mixing.find_peaks(edit self, trial: Trial) {
  var filling = List<PondId>()
  for id, edit basin in @basins {
    stock = trial.books.stock(id)
    if stock.needs_sample { basin.needs_sample = true }
    released = if basin.releasing == 0 { 0 } else { min(basin.releasing, trial.spare(id)) }
    basin.blend = basin.blend_to(basin.water_left(stock.water - released))
    if basin.inlets.is_empty() { basin.peak = basin.blend.salinity(0.0) } else { filling.push(id) }
  }

  @spread_needs_sample(filling)
  var round = 0, has_risen = true
  while has_risen {
    has_risen = false
    round += 1
    for id in filling {
      basin = @basins[id]
      reached = basin.blend.salinity(@grams_in(basin))
      if reached > basin.peak + tolerance {
        @basins[id].peak = if round > most_rounds { saturated } else { reached }
        has_risen = true
      }
    }
  }
}

// It travels with the water, as far as that can get in the hour.
fn Mixing.spread_needs_sample(edit self, filling: [PondId]) {
  var has_spread = true
  while has_spread {
    has_spread = false
    for id in filling {
      basin = @basins[id]
      if basin.needs_sample { continue }
      if basin.inlets.any(inlet => inlet.source is :pond(from, _) and @basins[from].needs_sample) {
        @basins[id].needs_sample = true
        has_spread = true
      }
    }
  }
}

pub fn Mixing.end_hour(edit self, trial: Trial) {
  for id in trial.pond_ids() {
    basin = @basins[id]
    left = basin.water_left(trial.books.stock(id).water)
    kept = min(left, basin.brim)

    // A saturated pond drops salt on its floor, so assume that none of it left.
    @basins[id].grams = if basin.peak >= saturated {
      basin.grams + @grams_in(basin)
    } else {
      blend = if basin.releasing == 0 { basin.blend } else { basin.blend_to(left) }
      blend.salinity(@grams_in(basin)) * F64(kept)
    }

    @basins[id].water = kept
  }
}

// The water at the end of the hour, with any that has overflowed, if the books then hold `booked`.
fn Basin.water_left(self, booked: Kilolitres) -> Water {
  max(@water + booked - @booked - @evaporating, 0)
}

fn Basin.in_kl(self) -> F64 { @inlets.sum(inlet => inlet.kl) }

fn Basin.start_salinity(self) -> F64 {
  if @grams > F64(@water) * saturated { return saturated }
  if @water == 0 { 0.0 } else { @grams / F64(@water) }
}

fn Mixing.grams_in(self, basin: Basin) -> F64 {
  basin.inlets.sum(
    inlet => inlet.kl * match inlet.source {
      :well(salinity) => F64(salinity)
      :pond(id, concentration) => @basins[id].peak * concentration
    }
  )
}

fn Blend.salinity(self, grams_in: F64) -> F64 { min(@base + grams_in * @per_gram, saturated) }

// The salinity moves steadily from where it starts toward that of the inflow, less what evaporates.
// If more evaporates than flows in, it keeps rising, and any salt saturates the pond's last drops.
fn Basin.blend_to(self, left: Water) -> Blend {
  start = @start_salinity()
  if @inlets.is_empty() and @evaporating == 0 { return Blend { base: start } }
  net_kl = @in_kl() - F64(@evaporating)
  if @water == 0 or left == 0 {
    if net_kl > 0.0 { return Blend { per_gram: 1.0 / net_kl } }
    return Blend { base: if @grams > 0.0 { saturated } else { 0.0 }, per_gram: F64.max_value() }
  }

  // Most ponds only evaporate, and this saves them the logarithm.
  if @inlets.is_empty() and left == @water - @evaporating {
    return Blend { base: @grams / F64(left) }
  }

  mean_kl = @mean_kl(left)
  flushed = -(-net_kl / mean_kl).expm1()
  per_gram = if net_kl == 0.0 { 1.0 / mean_kl } else { flushed / net_kl }
  Blend { base: start * (1.0 - flushed), per_gram }
}

// The steady volume that's flushed as fast as this one, which stops rising at its brim.
fn Basin.mean_kl(self, left: Water) -> F64 {
  if left <= @brim { return logarithmic_mean(F64(@water), F64(left)) }
  rising = F64(@brim - @water) / F64(left - @water)  // This part of the hour.
  1.0 / (rising / logarithmic_mean(F64(@water), F64(@brim)) + (1.0 - rising) / F64(@brim))
}

// The steady volume that's flushed as fast as one that goes evenly from `start_kl` to `end_kl`.
fn logarithmic_mean(start_kl: F64, end_kl: F64) -> F64 {
  growth = (end_kl - start_kl) / start_kl
  if growth == 0.0 { start_kl } else { start_kl * growth / growth.log1p() }
}
