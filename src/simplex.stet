// A small solver of linear programs. It works in floats, so its answer is only a proposal.

// The sum of each variable times its weight can't be more than `most`.
pub data Limit { weights: List<F64>, most: F64 }

const tolerance = 1e-9

// Returns values of 0 or more that keep to the limits and have the greatest total gain. All zeros
// has to keep to the limits too, and they have to bound each variable.
pub fn maximize(gains: [F64], take limits: List<Limit>) -> List<F64> {
  require limits.all(limit => limit.weights.size == gains.size and limit.most >= 0.0)

  // The variables are numbered from 0, and the limits' slacks after them. Those that stand in a
  // column are 0, and those that stand in a row have that row's `most`.
  var in_column = List.filled_by(gains.size, at => at)
  var in_row = List.filled_by(limits.size, at => gains.size + at)
  var objective = Limit { weights: copy gains, most: 0.0 }

  // Ties can make the search go round in circles, but it keeps to the limits wherever it stops.
  for _ in 0..10 * (gains.size + limits.size) {
    column = objective.weights.find_max_by(gain => gain) else break
    if objective.weights[column] <= tolerance { break }

    // Each variable is bounded, so a gain that meets no limit is only rounding.
    row = tightest(limits, column) else break
    pivot = solved_for(limits[row], column)
    for edit limit in limits { limit.substitute(pivot, column) }
    objective.substitute(pivot, column)
    limits[row] = pivot
    swap(edit in_row[row], edit in_column[column])
  }

  var values = List.filled(gains.size, 0.0)
  for row, variable in in_row {
    if variable < gains.size { values[variable] = limits[row].most }
  }

  values
}

// The limit that's reached first as this column's variable grows.
fn tightest(limits: [Limit], column: Int) -> Int? {
  var found: Int? = none, least = F64.infinity()
  for row, limit in limits {
    weight = limit.weights[column]
    if weight > tolerance and limit.most / weight < least {
      found = row
      least = limit.most / weight
    }
  }

  found
}

fn solved_for(limit: Limit, column: Int) -> Limit {
  scale = limit.weights[column]
  var weights = limit.weights.map(weight => weight / scale)
  weights[column] = 1.0 / scale
  Limit { weights, most: limit.most / scale }
}

fn Limit.substitute(edit self, pivot: Limit, column: Int) {
  factor = replace(edit @weights[column], 0.0)
  if factor == 0.0 { return }
  for at, weight in pivot.weights { @weights[at] -= factor * weight }
  @most = max(@most - factor * pivot.most, 0.0)  // Only rounding can take it below 0.
}
