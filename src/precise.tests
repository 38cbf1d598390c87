import big { Integer }

type Count = Int where it >= 0
type Divisor = Int where it > 0

test "a sum of many ratios doesn't drift" {
  var sum = zero
  for _ in 0..100_000 { sum = sum.plus(Precise.of_rate(0.000007)) }
  expect sum.float() == 0.7
}

test "a product of many ratios doesn't drift" {
  var product = one
  for ratio in [Precise.ratio(104, 100), Precise.ratio(100, 104)] {
    for _ in 0..10_000 { product = product.times(ratio) }
  }

  expect product.float() == 1.0
}

// Counts in units so small that what's cut off doesn't matter.
const fraction_bits = 400

fn units(number: F64) -> Integer {
  Integer.from_float(number.ldexp(fraction_bits).trunc()) else panic("not finite")
}

test "a product and a sum of ratios are good to 30 digits" (
  a: Count,
  b: Count,
  c: Count,
  d: Divisor,
) {
  found = Precise.ratio(a, d).times(Precise.ratio(b, d)).plus(Precise.ratio(c, d))

  // Both of these are multiplied by d squared.
  exact = Integer.from_i128(i128(a) * b + i128(c) * d).shl(fraction_bits)
  error = units(found.estimate).add(units(found.correction)).mul_int(d).mul_int(d).sub(exact)
  expect error.abs().mul(Integer.from_int(10).pow(30)).compare(exact) <= 0
}
