// What holds of a pond's stock through any run of changes. Only claims use this.
import ./stock { Parcel, Stock }
import ./units { Load, Salinity, Salt, Water }

// Every way that a Stock can change.
pub type Change =
  | receive(Water, Salt)
  | draw(Water)
  | evaporate(Water)
  | haul(Salt)
  | open(Water, Salinity)
  | correct_water(Water)
  | gauge(Water)
  | correct_salt(Salinity)

// Returns the amount that the change reports. `is_unknown` is for water that it receives.
fn undergo(edit stock: Stock, change: Change, is_unknown: Bool) -> Load {
  match change {
    :receive(water, salt) => stock.receive(Parcel { water, salt, needs_sample: is_unknown })
    :draw(volume) => return stock.draw(volume).load()
    :evaporate(most) => return Load { water: stock.evaporate(most) }
    :haul(weighed) => stock.haul(weighed)
    :open(water, salinity) => return stock.open(water, salinity)
    :correct_water(measured) => stock.correct_water(measured)
    :gauge(measured) => stock.gauge(measured)
    :correct_salt(measured) => stock.correct_salt(measured)
  }

  Load {}
}

// Whether water needs a sample never changes an amount. So a sample of a crusted pond, which
// changes nothing else, changes none later either.
pub fn needs_sample_changes_no_amount(a: Stock, b: Stock, change: Change) -> ProofOnly<Bool> {
  claim if a.agrees_with(b) { result }

  var first = copy a, second = copy b
  is_same =
    undergo(edit first, change, is_unknown: true) == undergo(edit second, change, is_unknown: false)
  proof_only(is_same and first.agrees_with(second))
}

// A sample of a crusted or an empty pond never vouches for any later water, unless that's
// saturated.
pub fn crust_or_doubt_remains(
  sampled: Stock,
  measured: Salinity,
  later: [Change],
) -> ProofOnly<Bool> {
  proved require sampled.tally().is_crusted() or sampled.water == 0
  require later.all(change => change is not :open(_, _) | :correct_salt(_))
  claim result

  var stock = copy sampled
  stock.correct_salt(measured)
  for change in later {
    invariant stock.has_crust_sample or stock.needs_sample

    _ = undergo(edit stock, change, is_unknown: false)
  }

  proof_only(stock.tally().is_crusted() or stock.needs_sample)
}

// Once salt has been hauled, no water that went missing earlier vouches for any that turns up. Only
// what the pond then held does, and what it has been given or found to hold since.
pub fn haul_discounts_missing_water(before: Stock, weighed: Salt, later: [Change]) -> Bool {
  require weighed > 0
  claim result

  var stock = copy before
  stock.haul(weighed)
  var known = stock.water
  for change in later {
    invariant stock.water.units + stock.tally().missing_since_haul_litres <= known.units

    _ = undergo(edit stock, change, is_unknown: false)
    match change {
      :receive(water, _) => known += water
      :open(water, _) => known = water
      :correct_water(measured) | :gauge(measured) => {
        if measured * 10 > known * 11 and not stock.needs_sample { return false }
        known = max(known, measured)
      }
      :draw(_) | :evaporate(_) | :haul(_) | :correct_salt(_) => {}
    }
  }

  true
}
