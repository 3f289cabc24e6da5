test "a textbook problem" {
  values = maximize(
    [3.0, 5.0],
    [
      Limit { weights: [1.0, 0.0], most: 4.0 },
      Limit { weights: [0.0, 2.0], most: 12.0 },
      Limit { weights: [3.0, 2.0], most: 18.0 },
    ],
  )
  expect values.map(value => value.to_fixed(6)) == ["2.000000", "6.000000"]
}

expect maximize([], []).is_empty()

type Weight = Int where -3 <= it <= 3
type Most = Int where 0 <= it <= 6

fn floats(weights: [Weight]) -> List<F64> { weights.map(weight => F64(weight)) }
fn dot(a: [F64], b: [F64]) -> F64 { a[0] * b[0] + a[1] * b[1] + a[2] * b[2] }

fn keeps_to(limits: [Limit], values: [F64]) -> Bool {
  limits.all(limit => dot(limit.weights, values) <= limit.most + 1e-6)
}

test "no whole numbers do better" (drawn_gains: [Weight; 3], rows: List<([Weight; 3], Most)>) {
  gains = floats(drawn_gains)
  var limits = rows.map(((weights, most)) => Limit { weights: floats(weights), most: F64(most) })
  limits.push(Limit { weights: [1.0, 1.0, 1.0], most: 5.0 })
  best = maximize(gains, limits)
  expect keeps_to(limits, best) and best.all(value => value >= 0.0)
  for n in 0..216 {
    other = [F64(n % 6), F64(n / 6 % 6), F64(n / 36)]
    if keeps_to(limits, other) { expect dot(gains, other) <= dot(gains, best) + 1e-6 }
  }
}
