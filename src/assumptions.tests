import ./samples { ages, plan_with_spouses, row, small_plan }
import ./spouses { LifeTable }

fn verdict(plan: Assumptions) -> Text {
  plan.check() catch refusal { return refusal.text() }
  "accepted"
}

expect verdict(small_plan()) == "accepted"

test "a payment needs a share for each age of its state" {
  var plan = small_plan()
  plan.benefits[0].payments[0].shares = [row(65, 65, 1)]
  expect verdict(plan) == `benefit "old age" in state "retired" has no entry at age 66`
}

test "a payment needs a declared state and amount" {
  var plan = small_plan()
  plan.benefits[1].payments[0].state = "invalid"
  expect verdict(plan) == `state "invalid" isn't declared`
  plan.benefits[0].payments[0].amount = "bonus"
  expect verdict(plan) == `amount "bonus" isn't declared`
}

test "a bad count of instalments is refused, even if nothing is paid" {
  var plan = small_plan()
  plan.benefits[0].payments[0].instalments = each(Int.min_value(), -1, 13, 257, Int.max_value())
  plan.benefits[0].payments[0].shares[0].rate = each(Rate(0), 1)
  expect plan.check() fails Refusal { reason: :bad_instalments, .. }
  expect verdict(plan)
    == `benefit "old age" in state "retired" has to have from 1 to 12 instalments a year`
}

test "benefits and amounts each have their own name" {
  var plan = small_plan()
  plan.benefits[1].name = "old age"
  expect verdict(plan) == `benefit "old age" is declared more than once`
  plan.amounts.push("salary")
  expect verdict(plan) == `amount "salary" is declared more than once`
}

test "interest may be negative, but can't take everything" {
  expect verdict(Assumptions { ..small_plan(), interest: -0.0075 }) == "accepted"
  expect verdict(Assumptions { ..small_plan(), interest: -1 })
    == "the interest rate has to be more than minus one"
}

test "a spouse never becomes a member" {
  var plan = plan_with_spouses()
  plan.transitions.moves[3].to = "retired"
  expect plan.check() fails Refusal { reason: :wrong_life, .. }
}

test "a next state is for the same person" {
  var plan = plan_with_spouses()
  plan.transitions.states[0].next = "widowed"
  expect plan.check() fails Refusal { reason: :wrong_life, .. }
}

fn verdict_on_spouses(deaths: [Row]) -> Text {
  var plan = plan_with_spouses()
  plan.spouses.life_table = LifeTable { ages: ages(50, 53), deaths }
  verdict(plan).trim_prefix("the spouses' life table ")
}

test verdict_on_spouses {
  [row(50, 52, 0), row(53, 53, 1)] => "accepted"
  [row(50, 51, 0), row(53, 53, 1)] => "has no entry at age 52"
  [row(50, 53, 0.999999999999)]    => "still has people in it when it ends at age 53"
  [row(50, 53, 1.000000000001)]    => "has a chance of more than one at age 50"
}

test "the marriage table needs each age at which a spouse may be left" {
  var plan = plan_with_spouses()
  plan.transitions.moves[1].to = "widowed"
  expect verdict(plan) == "the marriage table has no entry at age 62"
}

test "a marriage needs a possible chance and age difference" {
  var plan = plan_with_spouses()
  plan.spouses.marriages[1].chance = 1.1
  expect verdict(plan) == "the marriage table has a chance of more than one at age 66"
  plan.spouses.marriages[0].age_difference = each(Int.min_value(), -151, 151, Int.max_value())
  expect plan.check() fails Refusal { reason: :bad_ages, .. }
}
