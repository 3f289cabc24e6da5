// What one pond holds. It's taken to be well mixed.
import json { Json }
import ./tally { Flow, Tally }
import ./units { Kilograms, Load, Salinity, Salt, Water, salt_in, saturation }

// Water on its way from one place to another.
pub data Parcel { water: Water, salt: Salt = 0, needs_sample: Bool = false }

pub fn Parcel.load(self) -> Load { Load { water: @water, salt: @salt } }

pub spec fn Parcel.flow(self) -> Flow {
  Flow { litres: @water.units, mg: @salt.units, needs_sample: @needs_sample }
}

pub type Stock {
  pub readonly water: Water = 0,
  pub readonly salt: Salt = 0,  // Both dissolved and solid.

  // What the records say should be here, and isn't. It's negative for a gain.
  pub readonly unexplained: Load = Load {},

  // Some of the water is of unknown salinity, so `salt` may be too low.
  pub readonly needs_sample: Bool = false,

  // Its last sample was taken while it was crusted, and is only good while the crust lasts.
  pub readonly has_crust_sample: Bool = false,

  // It has had neither an opening nor a level, so it may hold far more than `water`.
  pub readonly needs_level: Bool = true,

  // Water that has gone missing since a sample or the opening last set `salt`, which still has
  // that water's salt.
  missing: Water = 0,

  // How much of that went since the last haul, which may have taken the salt of the rest.
  missing_since_haul: Water = 0,
}
  claim if @has_crust_sample { is_crusted(@water, @salt) or @needs_sample }
  claim @missing_since_haul <= @missing

fn is_crusted(water: Water, salt: Salt) -> Bool {
  i128(salt.units) > i128(water.units) * saturation
}

pub Stock is Json

pub fn Stock.new() -> Stock { Stock {} }

pub fn Stock.load(self) -> Load { Load { water: @water, salt: @salt } }

pub spec fn Stock.tally(self) -> Tally {
  Tally {
    litres: @water.units,
    mg: @salt.units,
    lost_litres: @unexplained.water.units,
    lost_mg: @unexplained.salt.units,
    missing_litres: @missing.units,
    missing_since_haul_litres: @missing_since_haul.units,
    needs_sample: @needs_sample,
    has_crust_sample: @has_crust_sample,
    needs_level: @needs_level,
  }
}

pub fn Stock.dissolved(self) -> Salt {
  claim result.units == min(@salt.units, @water.units * saturation)

  if @salt.units / saturation < @water.units { @salt } else { salt_in(@water, saturation) }
}

// The two differ at most in whether they need a sample, now or once a crust has gone.
pub spec fn Stock.agrees_with(self, other: Stock) -> Bool {
  @load() == other.load()
    and @unexplained == other.unexplained
    and @missing == other.missing
    and @missing_since_haul == other.missing_since_haul
    and @needs_level == other.needs_level
}

// Rounded up, so that water just above a limit doesn't seem to meet it. A dry pond has none.
pub fn Stock.salinity(self) -> Salinity? {
  claim (result is none) == (@water == 0)
  claim if result is some(salinity) {
    (salinity - 1) * @water.units < @dissolved().units <= salinity * @water.units
  }

  if @water == 0 { none } else { @dissolved().units.ceil_div(@water.units) }
}

// The salt in this much of the pond's water, rounded down.
fn Stock.salt_with(self, volume: Water) -> Salt {
  require @water > 0
  claim result.units == @dissolved().units * volume.units / @water.units
  claim if @salinity() is some(salinity) { result.units <= volume.units * salinity }

  @dissolved().mul_div(volume.units, @water.units, :floor) else panic("it's at most saturated")
}

// Any change that may dissolve or remove a crust goes through here, since its sample lapses with
// it.
fn Stock.hold(edit self, water: Water, salt: Salt) {
  @water = water
  @salt = salt
  if @has_crust_sample and not is_crusted(water, salt) { @needs_sample = true }
}

pub fn Stock.receive(edit self, parcel: Parcel) {
  claim @tally() == (old self).tally().filled(parcel.flow())

  @hold(@water + parcel.water, @salt + parcel.salt)
  if parcel.needs_sample { @needs_sample = true }
}

pub fn Stock.draw(edit self, volume: Water) -> Parcel {
  require volume <= @water
  claim @tally() == (old self).tally().drawn(volume.units)
  claim result.flow() == (old self).tally().outflow(volume.units)
  claim result.water == volume and @water == old @water - volume
  claim @salt == old @salt - result.salt and @unexplained == old @unexplained

  // The water takes its share of the dissolved salt, to the milligram.
  claim if volume > 0 {
    result.salt.units == (old self).dissolved().units * volume.units / (old @water).units
  }

  claim if volume > 0 and (old self).salinity() is some(salinity) {
    result.salt.units <= volume.units * salinity
  }

  if volume == 0 { return Parcel { water: 0 } }
  salt = @salt_with(volume)
  @missing -= (@missing.mul_div(volume.units, @water.units, :floor) else never)
  @missing_since_haul -= (@missing_since_haul.mul_div(volume.units, @water.units, :floor)
    else never)
  @water -= volume
  @salt -= salt
  Parcel { water: volume, salt, needs_sample: @needs_sample }
}

// Returns the water that went, which is less than `most` if the pond dries out.
pub fn Stock.evaporate(edit self, most: Water) -> Water {
  claim @tally() == (old self).tally().evaporated(most.units)
  claim @salt == old @salt and @unexplained == old @unexplained
  claim result == min(most, old @water) and @water == old @water - result

  gone = min(most, @water)
  @water -= gone
  gone
}

// Takes solid salt from the floor. A weighbridge is believed, so what the floor lacks is a gain.
pub fn Stock.haul(edit self, weighed: Salt) {
  claim @tally() == (old self).tally().hauled(weighed.units)
  claim @salt + @unexplained.salt == old @salt + old @unexplained.salt - weighed

  dug = min(weighed, @salt - @dissolved())
  @hold(@water, @salt - dug)
  @unexplained.salt -= weighed - dug
  if weighed > 0 { @missing_since_haul = 0 }
}

// Takes an opening as the truth about all that the pond holds. Returns the water and the salt that
// it has beyond the books'. What it lacks of either is unexplained.
pub fn Stock.open(edit self, water: Water, salinity: Salinity) -> Load {
  claim @tally() == (old self).tally().opened(water.units, salinity)

  salt = salt_in(water, salinity)
  (found, expected) = (Load { water, salt }, @load())
  self = Stock {
    water,
    salt,
    unexplained: @unexplained.plus(expected.excess_over(found)),
    needs_level: false,
    missing_since_haul: 0,
  }

  found.excess_over(expected)
}

// Takes a measured volume as the truth. Missing water leaves its salt behind, since it may have
// evaporated. Extra water first makes up for that, so that a gauge's jitter doesn't pile up salt.
// The rest is taken to be as salty as the pond, since fresh water would hide a breach of a limit.
pub fn Stock.correct_water(edit self, measured: Water) {
  claim @tally() == (old self).tally().found_to_hold(measured.units)
  claim @water == measured
  claim @water + @unexplained.water == old @water + old @unexplained.water
  claim @salt + @unexplained.salt == old @salt + old @unexplained.salt
  claim if measured <= old @water { @salt == old @salt } else { @salt >= old @salt }

  // These are the most that it could hold with no new salt, and with no doubt about its salt. Water
  // that went missing before a haul vouches for nothing, since the haul may have taken its salt.
  accounted = @water + @missing
  vouched_for = @water + @missing_since_haul
  @missing = max(accounted - measured, 0)
  @missing_since_haul = max(vouched_for - measured, 0)
  if is_over_a_tenth_more(measured, than: vouched_for) { @needs_sample = true }

  @unexplained.water += @water - measured
  @hold(min(measured, accounted), @salt)
  if measured > accounted { @add_as_salty(measured - accounted) }
}

fn is_over_a_tenth_more(found: Water, than: Water) -> Bool { (found - than) * 10 > than }

// Adds water that's as salty as the pond's. Its salt is an unexplained gain.
fn Stock.add_as_salty(edit self, extra: Water) {
  found = if @water > 0 { @salt_with(extra) } else { 0 }
  @hold(@water + extra, @salt + found)
  @unexplained.salt -= found
}

// Takes a level as the truth. A meter only shows the least that the pond held.
pub fn Stock.gauge(edit self, measured: Water) {
  claim @tally() == (old self).tally().gauged(measured.units)

  @correct_water(measured)
  @needs_level = false
}

pub fn Stock.doubt_if_ungauged(edit self) {
  claim @tally() == (old self).tally().doubted_if_ungauged()

  if @needs_level { @needs_sample = true }
}

// Takes a sample as the truth about the salt, unless some is solid, which a sample can't measure.
// If the books have nothing here, they can't take in what it found, so another is needed.
pub fn Stock.correct_salt(edit self, measured: Salinity) {
  claim @tally() == (old self).tally().sampled(measured)
  claim @water == old @water and @unexplained.water == old @unexplained.water
  claim @salt + @unexplained.salt == old @salt + old @unexplained.salt
  claim @needs_sample == ((old self).load() == Load {})
  claim if not (old self).tally().is_crusted() {
    @salt.units == @water.units * measured and @missing == 0
  } else {
    @salt == old @salt and @missing == old @missing
  }

  @needs_sample = @water == 0 and @salt == 0
  @has_crust_sample = is_crusted(@water, @salt)
  if not @has_crust_sample {
    lost = @salt - salt_in(@water, measured)
    @salt -= lost
    @unexplained.salt += lost
    @missing = 0
    @missing_since_haul = 0
  }
}
