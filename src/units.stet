// Quantities are exact. Water is counted in litres and salt in milligrams, so a volume times a
// salinity needs no rounding. The ranges are far beyond any real pond's.
import json { Json }

pub type Kilolitres = Decimal(3)
pub type Kilograms = Decimal(6)
pub type Metres = Decimal(3)
pub type Millimetres = Decimal(1)

pub type Water = Kilolitres where it >= 0
pub type Salt = Kilograms where it >= 0
pub type Volume = Kilolitres where 0 <= it <= 100_000_000
pub type Weight = Int where 0 <= it <= 100_000_000  // In kilograms.
pub type Level = Metres where 0 <= it <= 1_000
pub type Rainfall = Millimetres where 0 <= it <= 5_000
pub type DailyEvaporation = Millimetres where 0 <= it <= 100

// In square metres.
pub type Area = Int where 0 <= it <= 20_000_000

// A millimetre over a square metre is a litre. Part of a litre is rounded up.
pub fn volume_over(area: Area, depth: Rainfall) -> Volume {
  Kilolitres.units((area * depth.units).ceil_div(10))
}

// The most salt that water dissolves, in mg/L. Any more lies on the pond's floor as a solid.
pub const saturation = 400_000

// Total dissolved solids, in mg/L.
pub type Salinity = Int where 0 <= it <= saturation

pub fn salt_in(water: Water, salinity: Salinity) -> Salt { Kilograms.units(water.units * salinity) }

// A line of the books. Either amount is negative if it went the other way.
pub data Load { water: Kilolitres = 0, salt: Kilograms = 0 }

pub Load is Json {
  water as "water_kl"
  salt as "salt_kg"
}

pub fn Load.plus(self, other: Load) -> Load {
  Load { water: @water + other.water, salt: @salt + other.salt }
}

pub fn Load.minus(self, other: Load) -> Load {
  Load { water: @water - other.water, salt: @salt - other.salt }
}

pub fn Load.excess_over(self, other: Load) -> Load {
  Load { water: max(@water - other.water, 0), salt: max(@salt - other.salt, 0) }
}

pub fn total(loads: [Load]) -> Load {
  Load { water: loads.sum(load => load.water), salt: loads.sum(load => load.salt) }
}

pub type Percent = Decimal(2)
pub type Share = Percent where 0 <= it <= 100

// Rounded down.
pub fn share_of(amount: Int, share: Share) -> Int {
  require amount >= 0

  amount.mul_div(share.units, 10_000, :floor) else never
}
