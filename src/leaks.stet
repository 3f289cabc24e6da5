// Whether a pond has lost more than the error in its measurements could explain.
import json { Json }
import ./logbook { SaltReading, Span, Stretch, WaterReading }
import ./site { Pond, PondId }
import ./storage
import ./units { Area, Kilograms, Kilolitres }

pub type Verdict = within | loss | gain | unknown

pub data WaterFinding {
  from: Moment,
  to: Moment,
  loss_kl: Kilolitres,
  tolerance_kl: Kilolitres,
  verdict: Verdict,
  mm_per_day: json.Number?,
}

pub data SaltFinding {
  from: Moment,
  to: Moment,
  loss_kg: Kilograms,
  tolerance_kg: Int,
  verdict: Verdict,
}

pub data Finding {
  pond_id: PondId,
  name: Text,
  leaking: Bool,
  water: WaterFinding?,
  salt: SaltFinding?,
}

pub Finding is Json

pub fn judge(pond_id: PondId, pond: Pond, stretch: Stretch) -> Finding {
  water = stretch.water(pond_id)
    .map(span => judge_water(span, stretch.dry_levels_between(pond_id, span), pond))
  salt = stretch.salt(pond_id).map(span => judge_salt(span, pond))
  leaking = water?.verdict == :loss or salt?.verdict == :loss
  Finding { pond_id, name: pond.name, leaking, water, salt }
}

fn verdict(loss: Int, tolerance: i128) -> Verdict {
  if loss > tolerance { :loss } else if -loss > tolerance { :gain } else { :within }
}

// That's at least `level_mm` over the surface, and at every step of the storage table.
pub spec fn covers_gauge(pond: Pond, litres: Int) -> Bool {
  mm = pond.accuracy.level_mm
  mm * pond.surface_m2 <= litres and storage.is_no_wider(pond.storage.value, mm, litres)
}

// In litres.
pub fn gauge_error(pond: Pond) -> i128 {
  claim covers_gauge(pond, result) and not covers_gauge(pond, result - 1)

  mm = pond.accuracy.level_mm
  max(mm * pond.surface_m2, storage.litres_at_widest(pond.storage.value, mm))
}

pub fn judge_water(span: Span<WaterReading>, dry_levels_between: Size, pond: Pond) -> WaterFinding {
  spec covered = span.last.totals().since(span.first.totals())
  spec exact = 100 * (2 + dry_levels_between) * gauge_error(pond) + covered.doubt(pond.accuracy)
  claim result.loss_kl.units == covered.lost
  claim if exact >= 0 {
    exact <= 100 * result.tolerance_kl.units < exact + 100
      and (result.verdict == :within) == (covered.lost.abs() <= result.tolerance_kl.units)
      and (result.verdict == :loss) == (covered.lost > result.tolerance_kl.units)
  }

  (first, last, accuracy) = (span.first, span.last, pond.accuracy)
  hundredths = 100 * gauge_error(pond) * (2 + dry_levels_between)
    + i128(accuracy.meter_percent) * (last.metered - first.metered).units
    + i128(accuracy.rain_percent) * (last.rain - first.rain).units
    + i128(accuracy.evaporation_percent) * (last.evaporated - first.evaporated).units
  tolerance_kl = Kilolitres.units(Int((hundredths + 99) / 100))
  loss_kl = last.lost - first.lost
  WaterFinding {
    from: span.from,
    to: span.to,
    loss_kl,
    tolerance_kl,
    verdict: verdict(loss_kl.units, tolerance_kl.units),
    mm_per_day: mm_per_day(loss_kl, pond.surface_m2, span.to - span.from),
  }
}

fn judge_salt(span: Span<SaltReading>, pond: Pond) -> SaltFinding {
  (first, last, accuracy) = (span.first, span.last, pond.accuracy)
  hundredths_of_mg = accuracy.sample_percent * (i128(first.held.units) + last.held.units)
    + 100 * gauge_error(pond) * (first.salinity + last.salinity)
    + (accuracy.sample_percent + accuracy.meter_percent) * (last.moved_mg - first.moved_mg)
  tolerance_kg = Int((hundredths_of_mg + 99_999_999) / 100_000_000)
  loss_kg = last.lost - first.lost
  SaltFinding {
    from: span.from,
    to: span.to,
    loss_kg,
    tolerance_kg,
    verdict: if last.unsampled_inflows > first.unsampled_inflows {
      :unknown
    } else {
      verdict(loss_kg.units, i128(tolerance_kg) * 1_000_000)
    },
  }
}

// Cut toward zero at two places. Readings a moment apart can make it too large for a Decimal.
fn mm_per_day(loss: Kilolitres, surface: Area, time: Duration) -> json.Number? {
  if surface == 0 { return none }
  hundredths = i128(loss.units) * 100 * 24h.micros() / (i128(surface) * time.micros())
  (sign, size) = (if hundredths < 0 { "-" } else { "" }, hundredths.abs())
  json.Number.of("{sign}{size / 100}.{Int(size % 100).zero_pad(2)}") else panic("it's a number")
}
