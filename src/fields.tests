// Builds small fields for the planner's tests.
import json
import random { Rng }
import ./books { Books, Inflow, PondVolume, Sample }
import ./forecast { Forecast, Well }
import ./site { Outlet, OutletId, Pipe, PipeId, Plant, PlantId, Pond, PondId, Recovery, Site }
import ./storage { Mark, Storage }
import ./trial { Trial }
import ./units { Kilolitres, Millimetres, Percent, Salinity, Share, Volume }

pub data Field {
  site: Site = Site {},
  books: Books = Books(),
  leaking: Set<PondId> = Set(),

  // For the model, which doesn't take these from the books.
  sampled_crusts: Set<PondId> = Set(),
  ungauged: Set<PondId> = Set(),
}

pub fn Field.trial(self, forecast: Forecast) -> Trial { Trial(@books, @site, forecast, @leaking) }

// Each pond holds 10,000 kL, and a millimetre is 10 kL.
fn Field.dig(edit self) -> PondId {
  pond_id = PondId(@site.ponds.size)
  marks: Storage = [Mark { level_m: 1, volume_kl: 10_000 }]
  @site.ponds[pond_id] = Pond {
    name: "pond",
    surface_m2: 10_000,
    catchment_m2: 10_000,
    storage: json.AsText(marks),
  }

  pond_id
}

pub fn Field.pond(edit self, volume_kl: Volume, salinity_mg_l: Salinity) -> PondId {
  pond_id = @dig()
  @books.apply(:opening(Inflow { pond_id, volume_kl, salinity_mg_l }))
  pond_id
}

// Its only record is of what flowed in.
pub fn Field.ungauged_pond(edit self, volume_kl: Volume, salinity_mg_l: Salinity) -> PondId {
  pond_id = @dig()
  @books.apply(:inflow(Inflow { pond_id, volume_kl, salinity_mg_l }))
  @ungauged.add(pond_id)
  pond_id
}

pub fn Field.pipe(edit self, pond_id: PondId, to_pond_id: PondId, kl_per_hour: Volume) {
  id = PipeId(@site.pipes.size)
  @site.pipes[id] = Pipe { name: "pipe", pond_id, to_pond_id, kl_per_hour }
}

pub fn Field.farm(edit self, pond_id: PondId, limit: Salinity, kl_per_hour: Volume) {
  (id, outlet_id) = (PipeId(@site.pipes.size), OutletId(@site.outlets.size))
  @site.outlets[outlet_id] = Outlet { name: "farm", salinity_limit_mg_l: limit }
  @site.pipes[id] = Pipe { name: "farm", pond_id, outlet_id, kl_per_hour }
}

pub fn Field.plant(
  edit self,
  feed_pond_id: PondId,
  clean_pond_id: PondId,
  brine_pond_id: PondId,
  kl_per_hour: Volume,
  recovery_percent: Recovery = 80,
  rejection_percent: Share = 98,
) {
  id = PlantId(@site.plants.size)
  @site.plants[id] = Plant {
    name: "plant",
    feed_pond_id,
    clean_pond_id,
    brine_pond_id,
    kl_per_hour,
    recovery_percent,
    rejection_percent,
  }
}

pub fn Field.evaporate(edit self, pond_id: PondId, kl_per_day: Volume) {
  @books.apply(:daily_evaporation(PondVolume { pond_id, volume_kl: kl_per_day }))
}

pub fn Field.gauge(edit self, pond_id: PondId, volume_kl: Volume) {
  @books.apply(:level(PondVolume { pond_id, volume_kl }))
}

pub fn Field.sample(edit self, pond_id: PondId, salinity_mg_l: Salinity) {
  @books.apply(:sample(Sample { pond_id, salinity_mg_l }))
}

// Adds a pond with this much saturated water over solid salt, and samples it.
pub fn Field.sampled_crust(edit self, volume_kl: Volume, solid_kg: Int) -> PondId {
  pond_id = @pond(volume_kl + Kilolitres.units(solid_kg * 5 / 2), 400_000)
  @gauge(pond_id, volume_kl)
  @sample(pond_id, 5_000)
  @sampled_crusts.add(pond_id)
  pond_id
}

// ## Fields from parts
// There are two makers of random fields. This one takes a test's own parameters, so a field that
// fails is shrunk to a small one, which can be kept as a plain test. Its ponds are plain, and
// mostly near the salinity limit.

pub type Place = Int where 0 <= it < 5
pub type Tenths = Int where 0 <= it <= 11  // Of a pond's 10,000 kL.
pub type Grade = Int where 0 <= it < 5     // A place in `grades`.
pub const grades = [0, 900, 1_000, 1_100, 60_000]

pub type Works = pipe(Place, Place, u8) | farm(Place, Grade, u8) | plant(Place, Recovery, u8)

// Each pond is so many tenths short of 11,000 kL, and each flow is a well, in kL an hour.
pub fn from_parts(
  ponds: [(Tenths, Grade)],
  works: [Works],
  flows: [(Place, u8, Grade)],
) -> (Field, Forecast) {
  var field = Field {}
  for (tenths, grade) in ponds {
    _ = field.pond(Kilolitres(11_000 - 1_000 * tenths), grades[grade])
  }

  for built in works {
    match built {
      :pipe(from, to, rate) => if from != to {
        field.pipe(PondId(from), PondId(to), Kilolitres(rate) * 7)
      }
      :farm(from, grade, rate) => field.farm(PondId(from), grades[grade], Kilolitres(rate) * 7)
      :plant(from, recovery, rate) => field.plant(
        PondId(from),
        PondId((from + 1) % 5),
        PondId((from + 2) % 5),
        Kilolitres(rate) * 7,
        recovery,
      )
    }
  }

  wells = flows.map(((at, rate, grade)) => {
    Well { pond_id: PondId(at), kl_per_hour: Kilolitres(rate), salinity_mg_l: grades[grade] }
  })

  (field, Forecast { rain_mm: 200, hours: 8, wells })
}

// ## Awkward fields
// This one takes a seed, which can't be shrunk. In return it has every odd kind of pond and
// forecast, and the same thousands of fields can be tried on every run.

fn one_of(edit rng: Rng, choices: [Int]) -> Int { choices[rng.below(choices.size)] }
fn any_salinity(edit rng: Rng) -> Salinity { one_of(edit rng, [0, 500, 990, 1_000, 1_100, 60_000]) }

fn any_rate(edit rng: Rng) -> Kilolitres {
  Kilolitres.units(rng.below(one_of(edit rng, [20_000, 300_000, 3_000_000])))
}

fn Field.awkward_pond(edit self, edit rng: Rng) {
  volume_kl = Kilolitres(one_of(edit rng, [0, 10, 300, 2_000, 7_000, 9_000, 10_000, 11_000]))
  match rng.below(13) {
    0 => @gauge(@pond(volume_kl + 5, 400_000), volume_kl)  // It has a crust under its brine.
    1 => @gauge(@pond(10, any_salinity(edit rng)), 0)      // It's dry, with salt on its floor.
    2 => @gauge(@pond(0, 0), volume_kl)                    // It needs a sample.
    3 => _ = @sampled_crust(0, one_of(edit rng, [2, 60]))
    4 => _ = @sampled_crust(volume_kl, one_of(edit rng, [2, 2_000, 200_000]))
    5 => _ = @ungauged_pond(volume_kl, any_salinity(edit rng))
    else => _ = @pond(volume_kl, any_salinity(edit rng))
  }
}

// Five ponds that may be dry, overfull, crusted, unsampled, ungauged, leaking or evaporating, with
// pumps that can empty some of them in an hour, and a forecast that may be for no rain or for more
// than a pond holds.
pub fn awkward(seed: u64) -> (Field, Forecast) {
  var field = Field {}
  forecast = field.add_awkward(seed)
  (field, forecast)
}

// Nothing joins the new ponds to any that are there already.
pub fn Field.add_awkward(edit self, seed: u64) -> Forecast {
  var rng = random.new(seed)
  first = @site.ponds.size
  added = List.filled_by(5, at => PondId(first + at))
  for id in added {
    @awkward_pond(edit rng)
    @evaporate(id, Kilolitres.units(one_of(edit rng, [0, 0, 24, 60_000, 960_000])))
  }

  for _ in 0..8 {
    var ids = copy added
    rng.shuffle(edit ids)
    rate = any_rate(edit rng)
    match rng.below(5) {
      0 | 1 => @pipe(ids[0], ids[1], rate)
      2 | 3 => @farm(ids[0], one_of(edit rng, [0, 1_000, 1_000, 5_000, 400_000]), rate)
      else => {
        recovery = Percent.units(one_of(edit rng, [1, 5_000, 8_333, 9_999]))
        @plant(ids[0], ids[1], ids[2], rate, recovery, Percent(one_of(edit rng, [0, 98, 100])))
      }
    }
  }

  wells = List.filled_by(rng.below(4), _ => Well {
    pond_id: added[rng.below(5)],
    kl_per_hour: any_rate(edit rng),
    salinity_mg_l: any_salinity(edit rng),
  })

  rain_mm = Millimetres.units(one_of(edit rng, [0, 1_005, 3_000, 8_000, 11_000]))
  hours = one_of(edit rng, [1, 2, 3, 5, 8, 24])
  @leaking.extend(added.filter(_ => rng.below(13) == 0))
  Forecast { rain_mm, hours, wells }
}
