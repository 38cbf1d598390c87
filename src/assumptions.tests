import ./samples { row, small_plan }

fn verdict(plan: Assumptions) -> Text {
  plan.check() catch refusal { return refusal.text() }
  "accepted"
}

expect verdict(small_plan()) == "accepted"

test "a payment needs a share for each age of its state" {
  var plan = small_plan()
  plan.benefits[0].payments[0].shares = [row(65, 65, 1)]
  expect verdict(plan) == `benefit "old age" in state "retired" has no entry at age 66`
}

test "a payment needs a declared state and amount" {
  var plan = small_plan()
  plan.benefits[1].payments[0].state = "invalid"
  expect verdict(plan) == `state "invalid" isn't declared`
  plan.benefits[0].payments[0].amount = "bonus"
  expect verdict(plan) == `amount "bonus" isn't declared`
}

test "benefits and amounts each have their own name" {
  var plan = small_plan()
  plan.benefits[1].name = "old age"
  expect verdict(plan) == `benefit "old age" is declared more than once`
  plan.amounts.push("salary")
  expect verdict(plan) == `amount "salary" is declared more than once`
}

test "interest may be negative, but can't take everything" {
  expect verdict(Assumptions { ..small_plan(), interest: -0.0075 }) == "accepted"
  expect verdict(Assumptions { ..small_plan(), interest: -1 })
    == "the interest rate has to be more than minus one"
}
