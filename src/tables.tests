import ./samples { ages, row }

fn check_sixties(rows: [Row]) { check_table(rows, ages(60, 69), "the table") }

test "rows may be in any order, and go beyond the ages that are needed" {
  rows = [row(65, 150, 0.2), row(0, 64, 0.1)]
  expect check_sixties(rows) succeeds
  expect rate_at(rows, 64) == 0.1 and rate_at(rows, 65) == 0.2
}

test "a missing age is refused, at either end or in the middle" {
  gap = each(60..70)
  rows = [row(0, gap - 1, 0.1), row(gap + 1, 100, 0.1)]
  expect check_sixties(rows) fails Refusal { reason: :missing_age, age, .. } and age == gap
  expect rate_at(rows, gap) is none
}

test "an empty table is missing its first age" {
  expect check_sixties([]) fails Refusal { reason: :missing_age, age: some(60), .. }
}

test "an age that's given twice is refused" {
  rows = [row(60, 65, 0.1), row(65, 69, 0.1)]
  expect check_sixties(rows) fails Refusal { reason: :repeated_age, age: some(65), .. }
}

test "a negative rate is refused" {
  expect check_sixties([row(60, 69, -0.000000000001)]) fails Refusal { reason: :negative, .. }
}

test "impossible ages are refused" {
  (first, last) = each((-1, 69), (60, 151), (69, 60), (Int.min_value(), Int.max_value()))
  expect check_sixties([row(first, last, 0.1)]) fails Refusal { reason: :bad_ages, .. }
}

test "a refusal says what's wrong, and where" {
  refusal = Refusal { reason: :missing_age, subject: "the table", age: 61 }
  expect "{refusal}" == "the table has no entry at age 61"
}
