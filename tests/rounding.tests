// Figures on or near half a centime, worked by hand.

import ./helpers { someone }
import /pensions { compile }
import /src/assumptions { Assumptions }
import /src/refusal { Refusal }
import /src/samples { add_widowed, ages, retirement, row }
import /src/spouses { LifeTable, Marriage, Spouse, Spouses }
import /src/tables { Rate }
import /src/valuation { Francs, Valuation }

// Values a member at the first age of retirement.
fn value_of(plan: Assumptions, pension: Francs, spouse: Spouse = :nobody) -> Valuation {
  age = plan.transitions.states[0].ages.first
  compile(plan).value(someone("retired", age, spouse: spouse, amounts: [pension]))
}

fn paid_once(share: Rate, amount: Francs) -> Francs {
  valuation =
    value_of(retirement(ages(64, 64), leaving: 1, interest: 0.02, shares: [share]), amount)
  expect valuation.payments == [valuation.total]
  valuation.total
}

test "half a centime that's due today goes up" {
  expect paid_once(0.7, 36_580.95) == 25_606.67
  expect paid_once(0.7, 9_000_000_000.05) == 6_300_000_000.04
  expect paid_once(0.5, 19_999_999_999.99) == 10_000_000_000
}

test "less than half a centime goes down" {
  expect paid_once(0.699999999999, 36_580.95) == 25_606.66
  expect paid_once(0.7, 9_000_000_000.09) == 6_300_000_000.06
}

test "the whole of a very large amount gains no centime" {
  amount = each(Francs(10_000_000_000), 1_000_000_000_000, 90_000_000_000_000_000)
  expect paid_once(1, amount) == amount
}

test "a figure at the very top of 64 bits is refused" {
  expect paid_once(1, Francs.units(Int.max_value())) fails Refusal { reason: :too_large, .. }
}

test "the highest interest rate is accepted" {
  plan = retirement(ages(76, 77), leaving: 0, interest: Rate.units(Int.max_value()), shares: [1])
  expect value_of(plan, 1_000_000).total == 1_000_000.11
}

test "a value that's outweighed by its own error is refused, and isn't negative" {
  // The only payment has a chance of about 1e-333. These rates once gave -0.20, and a panic.
  interest = each(Rate(-0.9943), -0.9972)
  var plan = retirement(ages(0, 150), leaving: 0, interest, shares: [1])
  plan.transitions.moves[0].chances = [
    row(0, 124, 0.45),
    row(125, 149, 0.999999999999),
    row(150, 150, 1),
  ]
  plan.benefits[0].payments[0].shares = [row(0, 149, 0), row(150, 150, 1)]
  expect value_of(plan, 1) fails Refusal { reason: :too_large, .. }
}

test "none of 5,000 salaries, five centimes apart, is a centime off" {
  salaries = List.filled_by(5000, i => Francs.units(3_650_000 + 5 * i))
  expect salaries.count(salary => paid_once(0.7, salary).units != (7 * salary.units + 5) / 10) == 0
}

test "each benefit's half goes up before they're added" {
  var plan = retirement(ages(64, 64), leaving: 1, interest: 0.02, shares: [0.7, 0.75])
  plan.amounts.push("salary")
  plan.benefits[1].payments[0].amount = "salary"
  valuation = compile(plan).value(someone("retired", 64, amounts: [36_580.95, 76_530.90]))
  expect valuation.benefits.map(benefit => benefit.value) == [25_606.67, 57_398.18]
  expect valuation.total == 83_004.85 and valuation.payments == [83_004.85]
}

test "half a centime that's due with some chance goes up" {
  valuation = value_of(retirement(ages(76, 77), leaving: 0.0331, interest: 0, shares: [1]), 14_250)
  expect valuation.payments == [14_250, 13_778.33]
  expect valuation.total == 28_028.33
}

test "half a centime of a discounted value goes up" {
  valuation = value_of(retirement(ages(76, 77), leaving: 0, interest: 0.04, shares: [1]), 24_000.21)
  expect valuation.payments == [24_000.21, 24_000.21]
  expect valuation.total == 47_077.34
}

test "half a centime of a spouse's pension goes up" {
  var plan = retirement(ages(80, 80), leaving: 1, interest: 0, shares: [0.6])
  add_widowed(edit plan, ages(78, 78), deaths: [row(78, 78, 1)])
  plan.benefits[0].payments[0].state = "widowed"
  plan.spouses = Spouses {
    life_table: LifeTable { ages: ages(77, 78), deaths: [row(77, 77, 0.05), row(78, 78, 1)] },
    marriages: [Marriage { ages: ages(80, 80), chance: 0.95, age_difference: -3 }],
  }

  valuation = value_of(plan, 24_000.50, each(Spouse.aged(77), :assumed))
  expect valuation.payments == [0, 13_680.29]
  expect valuation.total == 13_680.29
}
