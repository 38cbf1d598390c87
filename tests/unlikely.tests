// Chances that are too small for a float, which takes some 26 years that hardly anyone survives.

import /pensions { Member, compile, explain }
import /src/assumptions { Assumptions }
import /src/samples { ages, retirement, row }
import /src/spouses { LifeTable, Marriage, Spouse, Spouses }
import /src/states { Move, State }
import /src/tables { Rate }

const nearly_one = Rate(0.999999999999)

fn verdict(plan: Assumptions, spouse: Spouse = :nobody) -> Text {
  member = Member { state: "retired".bytes, age: 60, spouse, amounts: [1000] }
  valuation = compile(plan).value(member) catch refusal { return explain(refusal) }
  "{valuation.total} over {valuation.payments.size} years"
}

// Interest makes up exactly for those who leave, so each year's payment is worth 1,000 today.
fn verdict_up_to(last_age: Int) -> Text {
  verdict(retirement(ages(60, last_age), leaving: nearly_one, interest: -nearly_one, shares: [1]))
}

test verdict_up_to {
  85  => "26000.00 over 26 years"
  100 => "the rounding error in a value is too large to report in centimes"
}

test "every year is listed, however unlikely its payment" {
  plan = retirement(ages(60, 100), leaving: nearly_one, interest: 0.02, shares: [1])
  expect verdict(plan) == "1000.00 over 41 years"
  expect verdict(widowed_up_to(101), each(Spouse.assumed, :aged(60))) == "980.39 over 42 years"
}

test "a spouse's missing age is refused, however unlikely the death" {
  expect verdict(widowed_up_to(100), each(Spouse.assumed, :aged(60)))
    == `state "widowed" has no entry at age 101`
}

// The member dies by 100, and leaves a spouse of the same age, who's paid once.
fn widowed_up_to(last_age: Int) -> Assumptions {
  var plan = retirement(ages(60, 100), leaving: nearly_one, interest: 0.02, shares: [1])
  plan.transitions.states.push(State { name: "widowed", life: :spouse, ages: ages(61, last_age) })
  plan.transitions.moves[0].to = "widowed"
  plan.transitions.moves.push(Move { from: "widowed", to: none, chances: [row(61, last_age, 1)] })
  plan.benefits[0].payments[0].state = "widowed"
  plan.spouses = Spouses {
    life_table: LifeTable { ages: ages(60, 101), deaths: [row(60, 100, 0), row(101, 101, 1)] },
    marriages: [Marriage { ages: ages(60, 100), chance: 1, age_difference: 0 }],
  }

  plan
}
