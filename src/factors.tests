import ./samples { row, small_plan }

const working = 0
const disabled = 1
const retired = 2

// The old-age factors and then the disability ones, to six places.
fn shown(plan: Assumptions, state: Size, age: Int) -> Text {
  compiled = FactorTable.new(plan)
  compiled.at(state, age).payments
    .map(
      flow => flow.by_year()
        .map(factor => factor.float().to_fixed(6).without_trailing_zeros())
        .join(" ")
    )
    .join(" | ")
}

test "a pension in payment follows the chance of being alive" {
  expect shown(small_plan(), retired, 66) == "1 | "
  expect shown(small_plan(), retired, 65) == "1 0.5 | "
}

test "those who are left when a state ends go on to its next" {
  expect shown(small_plan(), disabled, 63) == "0 0 1 0.5 | 0.5 0.5"
  expect shown(small_plan(), working, 64) == "0 0.8 0.4 | "
}

test "the ways of reaching a state add up" {
  // At 65, 0.7 * 0.8 retire from work and 0.1 from disability.
  expect shown(small_plan(), working, 63) == "0 0 0.66 0.33 | 0 0.05"
}

test "a share goes by the age at which it's paid" {
  var plan = small_plan()
  plan.benefits[0].payments[0].shares = [row(65, 65, 0), row(66, 66, 3)]
  expect shown(plan, working, 64) == "0 0 1.2 | "
}
