// Takes each float as the decimal that it's written as, due at its year's start.
fn valued(expected: [List<F64>], interest: Rate) -> Valuation {
  Valuation.new(expected.map(yearly => CashFlow { start: yearly.map(as_written) }), interest)
}

fn as_written(francs: F64) -> Precise {
  (digits, exponent) = francs.decimal_digits() else panic("not finite")
  scale = 10.pow(exponent.abs())
  if exponent < 0 { Precise.ratio(digits, scale) } else { Precise.ratio(digits * scale, 1) }
}

test "the total is the sum of the rounded values, and not the rounded sum" {
  valuation = valued([[0.334], [0.334], [0.334]], 0)
  expect valuation.benefits.map(benefit => benefit.value) == [0.33, 0.33, 0.33]
  expect valuation.total == 0.99 and valuation.payments == [0.99]
}

test "half a centime rounds up" {
  expect valued([[0.125, 1.005, 1.0049]], 0).payments == [0.13, 1.01, 1.00]
}

test "a value comes from the unrounded payments" {
  valuation = valued([[0.004, 0.004, 0.004]], 0)
  expect valuation.payments == [0, 0, 0] and valuation.total == 0.01
}

test "the first year isn't discounted, and the others are" {
  expect valued([[100.0, 100.0, 100.0]], 0.25).total == 244
  expect valued([[100.0, 100.0, 100.0]], -0.5).total == 700
}

test "a year's end part is listed under that year, and discounted from its end" {
  flow = CashFlow { start: [as_written(100.0)], end: [as_written(10.0), as_written(50.0)] }
  valuation = Valuation.new([flow], 0.25)
  expect valuation.payments == [110, 50]
  expect valuation.total == 140  // 100 + 10 * 0.8 + 50 * 0.64
}

test "a year's two parts are added before they're rounded" {
  part = as_written(each(0.004, 0.005))
  valuation = Valuation.new([CashFlow { start: [part], end: [part] }], 0)
  expect valuation.payments == [0.01] and valuation.total == 0.01
}

test "every benefit has the same years" {
  valuation = valued([[1.0], [], [0.0, 2.0]], 0)
  expect valuation.benefits.map(benefit => benefit.payments) == [[1, 0], [0, 0], [0, 2]]
}

test "no benefits are worth nothing" {
  expect valued([], 0) == Valuation { total: 0, payments: [], benefits: [] }
}

test "a payment, a value or a total that doesn't fit is refused" {
  expect valued([[0.0, 1e17]], 9) fails Refusal { reason: :too_large, .. }
  expect valued([[5e16, 5e16]], 0) fails Refusal { reason: :too_large, .. }
  expect valued([[5e16], [0.0, 5e16]], 0) fails Refusal { reason: :too_large, .. }
  expect valued([[0.0, 5e16], [0.0, 5e16]], 9) fails Refusal { reason: :too_large, .. }
  expect valued([List.filled(150, 1.0)], -0.999999) fails Refusal { reason: :too_large, .. }
}
