// Quantities are exact. Water is counted in litres and salt in milligrams, so a volume times a
// salinity needs no rounding. The ranges are far beyond any real pond's.

pub type Kilolitres = Decimal(3)
pub type Metres = Decimal(3)

pub type Volume = Kilolitres where 0 <= it <= 100_000_000
pub type Level = Metres where 0 <= it <= 1_000

// In square metres.
pub type Area = Int where 0 <= it <= 100_000_000
