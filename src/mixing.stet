// The saltiest that each pond can get while a plan runs. The books take an hour's flows in turn,
// but pumps run side by side, so salt can cross several ponds sooner than the books have it. This
// follows steady flows through well-mixed ponds, and takes each at its worst for the whole hour.
import ./forecast { Well }
import ./pumps { Pump }
import ./site { PondId }
import ./trial { Trial }
import ./units { Salinity, Volume, Water, saturation }

// A flow from a pond is some multiple of that pond's salinity.
type Source = well(Salinity) | pond(PondId, F64)
data Inlet { source: Source, kl: F64 }

// One pond over one hour. A gram in a kilolitre is 1 mg/L.
type Basin {
  grams: F64,  // At the start of the hour.
  start_kl: F64 = 0.0,
  out_kl: F64 = 0.0,
  inlets: List<Inlet> = [],
  peak: F64 = 0.0,
}

pub type Mixing { basins: Map<PondId, Basin> }

const saturated = F64(saturation)

// In mg/L. A smaller difference is only the floats' rounding.
const tolerance = 1e-6

// A peak that's still rising after this many rounds is taken to reach saturation.
const most_rounds = 50

pub fn Mixing.new(trial: Trial) -> Mixing {
  var basins = Map<PondId, Basin>()
  for id in trial.pond_ids() {
    stock = trial.books.stock(id)
    unknown = if stock.needs_sample { F64(stock.water) * saturated } else { 0.0 }
    basins[id] = Basin { grams: F64(stock.salt) * 1_000.0 + unknown }
  }

  Mixing { basins }
}

// Until `find_peaks` is called, this is the salinity at the start of the hour.
pub fn Mixing.peak(self, id: PondId) -> Salinity {
  (@basins[id].peak - tolerance).ceil().to_int(0, saturation) else panic("it's at most saturated")
}

pub fn Mixing.begin_hour(edit self, trial: Trial) {
  for id, edit basin in @basins {
    basin = Basin { grams: basin.grams, start_kl: F64(trial.books.stock(id).water) }
    basin.peak = basin.start_salinity()
  }
}

pub fn Mixing.add_well(edit self, well: Well) {
  if well.kl_per_hour == 0 { return }
  inlet = Inlet { source: :well(well.salinity_mg_l), kl: F64(well.kl_per_hour) }
  @basins[well.pond_id].inlets.push(inlet)
}

// The peaks still hold if a release then moves less than `volume`.
pub fn Mixing.add_pump(edit self, pump: Pump, volume: Water) {
  if volume == 0 { return }
  @basins[pump.from].out_kl += F64(volume)
  for sent in pump.deliveries_of(volume) {
    inlet = Inlet { source: :pond(pump.from, sent.concentration), kl: F64(volume) * sent.share }
    @basins[sent.pond_id].inlets.push(inlet)
  }
}

// Each round carries the peaks at least one pond further downstream.
pub fn Mixing.find_peaks(edit self) {
  filling = @basins.filter_map((id, basin) => if basin.inlets.is_empty() { none } else { some(id) })
  var round = 0, has_risen = true
  while has_risen {
    has_risen = false
    round += 1
    for id in filling {
      basin = @basins[id]
      end_kl = basin.start_kl + basin.in_kl() - basin.out_kl
      reached = min(@end_salinity(basin, end_kl), saturated)
      if reached > basin.peak + tolerance {
        @basins[id].peak = if round > most_rounds { saturated } else { reached }
        has_risen = true
      }
    }
  }
}

pub fn Mixing.end_hour(edit self, trial: Trial) {
  for id in trial.pond_ids() {
    basin = @basins[id]
    end_kl = F64(trial.books.stock(id).water)

    // A saturated pond drops salt on its floor, so assume that none of it left.
    @basins[id].grams = if basin.peak >= saturated {
      basin.grams + @grams_in(basin)
    } else {
      @end_salinity(basin, end_kl) * end_kl
    }
  }
}

fn Basin.in_kl(self) -> F64 { @inlets.sum(inlet => inlet.kl) }

fn Basin.start_salinity(self) -> F64 {
  if @grams > @start_kl * saturated { return saturated }
  if @start_kl == 0.0 { 0.0 } else { @grams / @start_kl }
}

fn Mixing.grams_in(self, basin: Basin) -> F64 {
  basin.inlets.sum(
    inlet => inlet.kl * match inlet.source {
      :well(salinity) => F64(salinity)
      :pond(id, concentration) => @basins[id].peak * concentration
    }
  )
}

// The salinity moves steadily from where it starts toward that of the inflow.
fn Mixing.end_salinity(self, basin: Basin, end_kl: F64) -> F64 {
  if basin.inlets.is_empty() { return basin.start_salinity() }
  incoming = @grams_in(basin) / basin.in_kl()
  incoming + (basin.start_salinity() - incoming) * old_share(basin.start_kl, basin.in_kl(), end_kl)
}

// How much of the water at the end of the hour was there at its start.
fn old_share(start_kl: F64, in_kl: F64, end_kl: F64) -> F64 {
  if start_kl <= 0.0 or end_kl <= 0.0 { return 0.0 }
  growth = (end_kl - start_kl) / start_kl
  mean_kl = if growth == 0.0 { start_kl } else { start_kl * growth / growth.log1p() }
  (-in_kl / mean_kl).exp()
}
