// Members whose age is given in years and months. The figures here don't come from the model.

import random
import ./helpers { someone, verdict }
import ./model { whole_ages }
import ./plans { any_member_with_months, any_plan }
import /pensions { Member, compile }
import /src/assumptions { Assumptions, Benefit }
import /src/refusal { Refusal }
import /src/samples { add_widowed, ages, flat, paid_in, retirement, row, short_retirement }
import /src/spouses { LifeTable, Marriage, Spouse }
import /src/states { Move, State, Transitions }
import /src/valuation { Francs }

fn old_age_pension(age: Int, months: Int) -> Text {
  verdict(short_retirement(), someone("retired", age, months))
}

test old_age_pension {
  65, 0  => "[24000.00, 12000.00, 6000.00] worth 41531.72"
  65, 1  => "[24000.00, 12000.00, 5500.00] worth 41051.13"
  65, 6  => "[24000.00, 12000.00, 3000.00] worth 38648.21"
  66, 0  => "[24000.00, 12000.00] worth 35764.71"
  66, 11 => "[24000.00, 1000.00] worth 24980.39"
  67, 0  => "[24000.00] worth 24000.00"
  67, 1  => `state "retired" has no entry at age 68`
  64, 11 => `state "retired" has no entry at age 64`
}

test "months that are left out are zero" {
  member = Member { state: "retired".bytes, age: 65, spouse: :nobody, amounts: [24_000] }
  expect verdict(short_retirement(), member) == "[24000.00, 12000.00, 6000.00] worth 41531.72"
}

test "the figures are weighted before they're rounded" {
  expect verdict(short_retirement(), someone("retired", 65, months: 6, amounts: [24_000.04]))
    == "[24000.04, 12000.02, 3000.01] worth 38648.28"
}

test "months apply with instalments" {
  expect verdict(paid_in(short_retirement(), 12), someone("retired", 65, months: 3))
    == "[18500.00, 8562.50, 2437.50] worth 29089.97"
}

test "months outside 0 to 11 are refused" {
  member = someone("retired", 65, months: each(Int.min_value(), -1, 12, Int.max_value()))
  expect compile(short_retirement()).value(member) fails Refusal { reason: :bad_months, .. }
  expect verdict(short_retirement(), member) == "the member's months have to be from 0 to 11"
}

fn near_retirement(state: Str, age: Int, months: Int) -> Text {
  var plan = retirement(ages(65, 66), leaving: 0.5, interest: 0, shares: [1])
  plan.transitions.states.push(State { name: "working", ages: ages(63, 64), next: "retired" })
  plan.transitions.moves.push(Move { from: "working", to: none, chances: [row(63, 64, 0.1)] })
  verdict(plan, someone(state, age, months))
}

test near_retirement {
  "working", 64, 0  => "[0.00, 21600.00, 10800.00] worth 32400.00"
  "working", 64, 1  => "[2000.00, 20800.00, 9900.00] worth 32700.00"
  "working", 64, 6  => "[12000.00, 16800.00, 5400.00] worth 34200.00"
  "working", 64, 11 => "[22000.00, 12800.00, 900.00] worth 35700.00"
  "retired", 65, 0  => "[24000.00, 12000.00] worth 36000.00"
  "working", 65, 0  => `state "working" has no entry at age 65`
  "working", 65, 1  => `state "working" has no entry at age 65`
}

test "at the last age of a spouse's state, the second figure is in its next state too" {
  plan = Assumptions {
    interest: 0,
    transitions: Transitions {
      states: [
        State { name: "young", life: :spouse, ages: ages(44, 44), next: "older" },
        State { name: "older", life: :spouse, ages: ages(45, 45) },
      ],
      moves: [
        Move { from: "young", to: none, chances: [row(44, 44, 0.2)] },
        Move { from: "older", to: none, chances: [row(45, 45, 1)] },
      ],
    },
    amounts: ["pension"],
    benefits: [
      Benefit {
        name: "spouse",
        payments: [flat("young", "pension", 0.3), flat("older", "pension", 0.6)],
      },
    ],
  }

  widow = someone("young", 44, months: 3)
  expect verdict(plan, widow) == "[9000.00, 8640.00] worth 17640.00"
}

test "years are listed as far as the older age's go, if that's further" {
  var plan = short_retirement()
  plan.transitions.moves[0].chances = [row(65, 65, 1), row(66, 66, 0.5), row(67, 67, 1)]
  expect verdict(plan, someone("retired", 65, months: 6)) == "[24000.00, 6000.00] worth 29882.35"
}

fn couple_near_eighty() -> Assumptions {
  var plan = retirement(ages(80, 81), leaving: 0.5, interest: 0, shares: [1])
  deaths = [row(77, 77, 0.1), row(78, 78, 0.2), row(79, 79, 0.5), row(80, 80, 1)]
  add_widowed(edit plan, ages(78, 80), deaths[1..])
  plan.spouses.life_table = LifeTable { ages: ages(77, 80), deaths }
  plan.benefits.push(Benefit { name: "spouse", payments: [flat("widowed", "pension", 0.6)] })
  plan
}

test "a known spouse is a year older in the second figure too" {
  valuation =
    compile(couple_near_eighty()).value(someone("retired", 80, months: 4, spouse: :aged(77)))
  [old_age, spouse] = valuation.benefits else panic("the plan has two benefits")
  expect old_age.payments == [24_000, 8_000, 0, 0] and old_age.value == 32_000
  expect spouse.payments == [0, 8_160, 8_832, 3_456] and spouse.value == 20_448
  expect valuation.total == 52_448
}

test "months apply to someone who's already widowed" {
  widow = someone("widowed", 78, months: 6, spouse: each(Spouse.nobody, :assumed))
  expect verdict(couple_near_eighty(), widow) == "[14400.00, 9360.00, 2880.00] worth 26640.00"
}

test "a known spouse needs both ages in the life table" {
  expect verdict(couple_near_eighty(), someone("retired", 80, months: 0, spouse: :aged(80)))
    == "[24000.00, 12000.00] worth 36000.00"
  expect verdict(couple_near_eighty(), someone("retired", 80, months: 1, spouse: :aged(80)))
    == "the spouses' life table has no entry at age 81"
}

test "a spouse who could be stranded only at the older age refuses a member with months" {
  var plan = couple_near_eighty()
  plan.transitions.moves[0].chances = [row(80, 81, 1)]
  plan.spouses.marriages = [Marriage { ages: ages(80, 81), chance: 1, age_difference: -1 }]
  expect verdict(plan, someone("retired", 80, months: 0, spouse: :assumed))
    == "[24000.00, 14400.00] worth 38400.00"
  expect verdict(plan, someone("retired", 80, months: 1, spouse: :assumed))
    == `state "widowed" has no entry at age 81`
}

test "the greatest age, or spouse's age, is refused without a year being added to it" {
  top = Int.max_value()
  member =
    each(someone("retired", top, months: 1), someone("retired", 80, months: 1, spouse: :aged(top)))
  expect compile(couple_near_eighty()).value(member) fails Refusal { age: some(age), .. }
    and age == top
}

fn expect_between_whole_ages(plan: Assumptions, member: Member) {
  basis = compile(plan)
  [younger, older] =
    whole_ages(plan, member).map(whole => basis.value(whole)) else panic("the member has months")
  for at, benefit in basis.value(member).benefits {
    (a, b) = (younger.benefits[at].value, older.benefits[at].value)
    expect min(a, b) <= benefit.value <= max(a, b)
  }
}

test "each benefit's value lies between those at the two whole ages" (seed: u32) {
  var rng = random.new(seed)
  plan = any_plan(edit rng)
  for state in plan.transitions.states {
    expect_between_whole_ages(plan, any_member_with_months(edit rng, plan, state))
  }
}

// Each of these amounts is halfway between two floats, so the least error can tip it either way.
test "months don't move a value that's the same at both ages, however large" {
  var plan = short_retirement()
  plan.transitions.moves[0].chances = [row(65, 67, 1)]
  for i in 0..50 {
    amount = Francs((1 << 53) + 2 * i + 1)
    for months in 1..=11 {
      expect_between_whole_ages(plan, someone("retired", 65, months, amounts: [amount]))
    }
  }
}

test "a value that fits is reported, even if it wouldn't fit at one of the whole ages" {
  plan = retirement(ages(65, 66), leaving: 0, interest: 0, shares: [1])
  member = someone("retired", 65, months: 6, amounts: [60_000_000_000_000_000])
  expect compile(plan).value(member).total == 90_000_000_000_000_000
  expect compile(plan).value(Member { ..member, months: each(0, 1) }) fails Refusal {
    reason: :too_large,
    ..,
  }
}
