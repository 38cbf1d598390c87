// Pensions that are paid in instalments. The figures here don't come from the model.

import random
import ./helpers { someone, verdict }
import ./plans { any_member, any_plan }
import /pensions { compile }
import /src/assumptions { Assumptions, Benefit, Payment, Timing }
import /src/refusal { Refusal }
import /src/samples { add_widowed, ages, flat, paid_in, retirement, row, short_retirement }
import /src/spouses { LifeTable, Marriage, Spouse, Spouses }
import /src/states { Move, State, Transitions }
import /src/tables { Row }
import /src/valuation { Francs }

fn monthly(state: Str, shares: [Row]) -> Payment {
  Payment { state, amount: "pension", shares, instalments: 12 }
}

fn old_age_pension(age: Int, instalments: Int, timing: Timing) -> Text {
  verdict(paid_in(short_retirement(), instalments, timing), someone("retired", age))
}

test old_age_pension {
  65, 0, :in_advance  => "[24000.00, 12000.00, 6000.00] worth 41531.72"
  65, 1, :in_advance  => "[24000.00, 12000.00, 6000.00] worth 41531.72"
  65, 12, :in_advance => "[18500.00, 9250.00, 3250.00] worth 30531.72"
  65, 12, :in_arrears => "[17500.00, 8750.00, 2750.00] worth 28531.72"
  65, 4, :in_advance  => "[19500.00, 9750.00, 3750.00] worth 32531.72"
  65, 1, :in_arrears  => "[12000.00, 6000.00] worth 17531.72"
  65, 0, :in_arrears  => "[12000.00, 6000.00] worth 17531.72"
  67, 1, :in_arrears  => "[] worth 0.00"
}

test "a payment is yearly in advance unless it says otherwise" {
  expect verdict(short_retirement(), someone("retired", 65))
    == "[24000.00, 12000.00, 6000.00] worth 41531.72"
}

test "half a centime of a monthly pension goes up" {
  member = someone("retired", 67, amounts: [24_000.12])
  valuation = compile(paid_in(short_retirement(), 12)).value(member)
  expect valuation.payments == [13_000.07] and valuation.total == 13_000.07
}

test "payments in one benefit and one state may have different instalments" {
  var plan = paid_in(short_retirement(), 1, :in_arrears)
  plan.benefits[0].payments.push(monthly("retired", [row(65, 67, 1)]))
  expect compile(plan).value(someone("retired", 65)).payments == [30_500, 15_250, 3_250]
}

test "someone who stays keeps the share for the age at which they began the year" {
  var plan = short_retirement()
  plan.benefits[0].payments = [monthly("retired", [row(65, 65, 0), row(66, 66, 1), row(67, 67, 0)])]
  expect compile(plan).value(someone("retired", 65)).payments == [0, 9_250]
}

// No table has an age outside its state's.
fn plan_with_disability() -> Assumptions {
  Assumptions {
    interest: 0,
    transitions: Transitions {
      states: [
        State { name: "working", ages: ages(63, 64), next: "retired" },
        State { name: "disabled", ages: ages(64, 64), next: "retired" },
        State { name: "retired", ages: ages(65, 65) },
      ],
      moves: [
        Move { from: "working", to: "disabled", chances: [row(63, 63, 0.1), row(64, 64, 0)] },
        Move { from: "retired", to: none, chances: [row(65, 65, 1)] },
      ],
    },
    amounts: ["pension"],
    benefits: [
      Benefit { name: "disability", payments: [monthly("disabled", [row(64, 64, 0.5)])] },
      Benefit { name: "old age", payments: [monthly("retired", [row(65, 65, 1)])] },
    ],
  }
}

test "a move brings the new state's end part, and passing to a next state doesn't" {
  valuation = compile(plan_with_disability()).value(someone("working", 63))
  [disability, old_age] = valuation.benefits else panic("the plan has two benefits")
  expect disability.payments == [550, 1_200, 0] and disability.value == 1_750
  expect old_age.payments == [0, 0, 13_000]
  expect valuation.total == 14_750
}

test "a move into the next state is a move, and the rest pass after an instalment in arrears" {
  var plan = paid_in(plan_with_disability(), 1, :in_arrears)
  plan.transitions.moves.push(Move { from: "disabled", to: "retired", chances: [row(64, 64, 0.2)] })
  valuation = compile(plan).value(someone("disabled", 64))
  expect valuation.benefits.map(benefit => benefit.payments) == [[9_600], [4_800]]
}

fn monthly_spouse_pension() -> Assumptions {
  var plan = retirement(ages(80, 80), leaving: 1, interest: 0, shares: [1])
  deaths = [row(77, 77, 0.1), row(78, 78, 0.5), row(79, 79, 1)]
  add_widowed(edit plan, ages(78, 79), deaths[1..])
  plan.spouses = Spouses {
    life_table: LifeTable { ages: ages(77, 79), deaths },
    marriages: [Marriage { ages: ages(80, 80), chance: 0.9, age_difference: -3 }],
  }

  pension = monthly("widowed", [row(78, 78, 0.6), row(79, 79, 0.4)])
  plan.benefits.push(Benefit { name: "spouse", payments: [pension] })
  plan
}

test "a spouse gets the end part of the year of death, at the share for their next age" {
  member = someone("retired", 80, spouse: each(Spouse.aged(77), :assumed))
  valuation = compile(monthly_spouse_pension()).value(member)
  [old_age, spouse] = valuation.benefits else panic("the plan has two benefits")
  expect spouse.payments == [5_940, 9_990, 2_340] and spouse.value == 18_270
  expect old_age.value == 24_000 and valuation.total == 42_270
}

test "a spouse's end part isn't paid at an age that their state lacks" {
  var plan = monthly_spouse_pension()
  plan.spouses.marriages[0].age_difference = -4
  expect compile(plan).value(someone("retired", 80, spouse: :assumed)) fails Refusal {
    reason: :missing_age,
    age: some(77),
    ..,
  }
}

// People change state as in any plan, but every member lives to 70 and every widowed spouse to 76.
fn any_plan_without_early_deaths(edit rng: random.Rng) -> Assumptions {
  var plan = any_plan(edit rng)
  for edit move in plan.transitions.moves {
    if move.to is not none and move.to != "bereaved" and move.from != "retired" { continue }
    move.chances = match move.from {
      "retired" => [row(0, 69, 0), row(70, 70, 1)]
      "widowed" => [row(0, 75, 0), row(76, 76, 1)]
      else => [row(0, 150, 0)]
    }
  }

  plan
}

test "a change of state never loses or doubles an instalment" (seed: u32, timing: Timing) {
  var rng = random.new(seed)
  var plan = any_plan_without_early_deaths(edit rng)
  states = plan.transitions.states
  payments = states.map(state => flat(state.name, "pension", 0.5))
  plan.benefits = [Benefit { name: "for life", payments }]
  basis = compile(paid_in(plan, rng.between(1, 12), timing))
  for state in states {
    member = any_member(edit rng, plan, state)
    years = (if state.life == :member { 70 } else { 76 }) - member.age
    yearly = Francs.units(member.amounts[0].units.ceil_div(2))
    expect basis.value(member).payments[..years] == List.filled(years, yearly)
  }
}
