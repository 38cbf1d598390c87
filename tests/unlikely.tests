// Chances that are too small for a float, which takes some 26 years that hardly anyone survives.

import random
import ./comparison { expect_as_modeled }
import ./helpers { someone, verdict }
import ./plans { draw_instalments, with_months }
import ./shapes { any_members }
import /pensions { compile }
import /src/assumptions { Assumptions, Benefit }
import /src/samples { add_widowed, ages, flat, retirement, row }
import /src/spouses { LifeTable, Marriage, Spouse, Spouses }
import /src/tables { Rate, Row }
import /src/valuation { Francs }

const nearly_one = Rate(0.999999999999)

// Values a pension of 1,000 at 60. There are too many payments to write out, so this counts them.
fn total_and_years(plan: Assumptions, spouse: Spouse = :nobody) -> (Francs, Int) {
  valuation = compile(plan).value(someone("retired", 60, spouse: spouse, amounts: [1000]))
  (valuation.total, valuation.payments.size)
}

// Interest makes up exactly for those who leave, so each year's payment is worth 1,000 today.
fn level_up_to(last_age: Int) -> Assumptions {
  retirement(ages(60, last_age), leaving: nearly_one, interest: -nearly_one, shares: [1])
}

test "interest can make a tiny chance count, but not one that has lost its digits" {
  expect total_and_years(level_up_to(85)) == (26_000, 26)
  expect verdict(level_up_to(100), someone("retired", 60, amounts: [1000]))
    == "the rounding error in a value is too large to report in centimes"
}

test "every year is listed, however unlikely its payment" {
  plan = retirement(ages(60, 100), leaving: nearly_one, interest: 0.02, shares: [1])
  expect total_and_years(plan) == (1000, 41)
  expect total_and_years(widowed_up_to(101), each(Spouse.assumed, :aged(60))) == (980.39, 42)
}

test "a spouse's missing age is refused, however unlikely the death" {
  member = someone("retired", 60, spouse: each(Spouse.assumed, :aged(60)), amounts: [1000])
  expect verdict(widowed_up_to(100), member) == `state "widowed" has no entry at age 101`
}

// The member dies by 100, and leaves a spouse of the same age, who's paid once.
fn widowed_up_to(last_age: Int) -> Assumptions {
  var plan = retirement(ages(60, 100), leaving: nearly_one, interest: 0.02, shares: [1])
  add_widowed(edit plan, ages(61, last_age), deaths: [row(61, last_age, 1)])
  plan.benefits[0].payments[0].state = "widowed"
  plan.spouses = Spouses {
    life_table: LifeTable { ages: ages(60, 101), deaths: [row(60, 100, 0), row(101, 101, 1)] },
    marriages: [Marriage { ages: ages(60, 100), chance: 1, age_difference: 0 }],
  }

  plan
}

fn any_small_rate(edit rng: random.Rng) -> Rate {
  Rate.units(1 + rng.below(10.pow([0, 1, 2, 3, 4, 11][rng.below(6)])))
}

fn any_deaths(edit rng: random.Rng, last_age: Int) -> List<Row> {
  [row(60, last_age - 1, 1 - any_small_rate(edit rng)), row(last_age, last_age, 1)]
}

test "a plan that hardly anyone survives agrees with the model" (seed: u32) {
  var rng = random.new(seed)
  last_age = if rng.chance(0.8) { 101 } else { rng.between(70, 100) }
  var plan = widowed_up_to(last_age)
  plan.transitions.moves[0].chances = any_deaths(edit rng, 100)
  plan.transitions.moves[1].chances = any_deaths(edit rng, last_age)
  plan.spouses.life_table = LifeTable { ages: ages(60, 101), deaths: any_deaths(edit rng, 101) }
  plan.spouses.marriages[0].chance = any_small_rate(edit rng)
  plan.benefits.push(Benefit { name: "own", payments: [flat("retired", "pension", 1)] })
  for edit benefit in plan.benefits {
    first_paid = rng.between(60, 100)
    share = Rate.units(10.pow(rng.below(19)))
    benefit.payments[0].shares = [row(0, first_paid - 1, 0), row(first_paid, 150, share)]
  }

  draw_instalments(edit rng, edit plan.benefits)
  if rng.chance(0.7) { plan.interest = any_small_rate(edit rng) - 1 }
  members = plan.transitions.states.flat_map(state => any_members(edit rng, plan, state))
  expect_as_modeled(plan, members + with_months(edit rng, members))
}
