import ./src/samples { ages, flat, plan_with_spouses, retirement, small_plan }
import ./src/spouses { Marriage }
import ./tests/helpers { someone, verdict }

const pension_and_salary: List<Francs> = [1000, 4000]

test "a working member's payments and values, worked by hand" {
  valuation = compile(small_plan()).value(someone("working", 63, amounts: pension_and_salary))
  [old_age, disability] = valuation.benefits else panic("the plan has two benefits")
  expect old_age.payments == [0, 0, 660, 330]
  expect old_age.value == 591.36  // 660 * 0.64 + 330 * 0.512
  expect disability.payments == [0, 200, 0, 0]
  expect disability.value == 160
  expect valuation.payments == [0, 200, 660, 330]
  expect valuation.total == 751.36
}

test "a benefit adds up its payments, each from its own amount" {
  var plan = small_plan()
  plan.benefits[0].payments.push(flat("retired", "salary", 0.1))
  expect compile(plan)
      .value(someone("retired", 65, amounts: pension_and_salary)).benefits[0].payments
    == [1400, 700]
}

test "a member with no amounts due has no years of payments" {
  valuation = compile(small_plan()).value(someone("working", 62, amounts: [0, 0]))
  expect valuation.total == 0 and valuation.payments == []
}

test "a member is refused at an age that their state doesn't have" {
  age = each(Int.min_value(), -1, 64, 67, Int.max_value())
  expect verdict(small_plan(), someone("retired", age, amounts: pension_and_salary))
    == "state \"retired\" has no entry at age {age}"
}

test "a member needs a declared state, and each amount" {
  retired = someone("retired", 65, amounts: pension_and_salary)
  expect verdict(small_plan(), retired) == "[1000.00, 500.00] worth 1400.00"
  expect verdict(small_plan(), someone("Retired", 65, amounts: pension_and_salary))
    == `state "Retired" isn't declared`
  expect verdict(small_plan(), Member { ..retired, amounts: [1000, -0.01] })
    == `amount "salary" is negative`
  expect verdict(small_plan(), Member { ..retired, amounts: List.filled(each(0, 1, 3), Francs(1)) })
    == "the member's amounts don't match the amounts that the assumptions declare"
}

test "a state's name that isn't UTF-8 is refused like any other unknown one" {
  member = Member { ..someone("retired", 65, amounts: pension_and_salary), state: ['r', 0xe9] }
  expect compile(small_plan()).value(member) fails Refusal { reason: :unknown_name, .. }
}

fn pensioner_with(spouse: Spouse) -> Member {
  someone("retired", 65, spouse: spouse, amounts: pension_and_salary)
}

test "a spouse's pension, worked by hand" {
  valuation = compile(plan_with_spouses()).value(pensioner_with(:aged(50)))

  // 0.5 * 0.9 are widowed at 51, and 0.5 * 0.81 at 52. Half of the widowed die each year.
  expect valuation.benefits[2].payments == [0, 270, 378, 189]
  expect valuation.benefits[2].value == 554.69
  expect valuation.total == 1954.69
}

test "nothing is paid to a spouse who isn't there, or can't outlive the year" {
  expect verdict(plan_with_spouses(), pensioner_with(each(Spouse.nobody, :aged(53))))
    == "[1000.00, 500.00] worth 1400.00"
}

test "someone who's already widowed is valued by their own age" {
  widow = someone("widowed", 52, amounts: pension_and_salary)
  expect compile(plan_with_spouses()).value(widow).payments == [600, 300]
  expect verdict(plan_with_spouses(), Member { ..widow, spouse: :aged(51) })
    == `a second age for someone in state "widowed" mixes up a member's life with a spouse's`
}

test "a spouse's age has to be in the spouses' life table" {
  age = each(Int.min_value(), 49, 54, Int.max_value())
  expect verdict(each(plan_with_spouses(), small_plan()), pensioner_with(:aged(age)))
    == "the spouses' life table has no entry at age {age}"
}

test "a member is refused if their spouse could be widowed at an age that's missing" {
  var plan = plan_with_spouses()
  plan.transitions.states[3].ages.first = 52
  expect verdict(plan, pensioner_with(:aged(50))) == `state "widowed" has no entry at age 51`
  expect verdict(plan, pensioner_with(:aged(51))) == "[1000.00, 770.00, 378.00] worth 1857.92"
}

test "an assumed spouse goes by the member's age at death" {
  valuation = compile(plan_with_spouses()).value(pensioner_with(:assumed))

  // 0.5 * 0.8 are widowed at 51, and a year later 0.5 * 0.4 at 53.
  expect valuation.benefits[2].payments == [0, 240, 240, 60]
}

test "no spouse is assumed without a marriage table" {
  var plan = plan_with_spouses()
  plan.spouses.marriages = []
  expect verdict(plan, pensioner_with(:assumed)) == "the marriage table has no entry"
}

test "an assumed spouse needs an age that the state has, unless there's no chance of one" {
  var plan = plan_with_spouses()
  plan.spouses.marriages[1].age_difference = -13
  expect verdict(plan, pensioner_with(:assumed)) == `state "widowed" has no entry at age 54`
  plan.spouses.marriages[1].chance = 0
  expect verdict(plan, pensioner_with(:assumed)) == "[1000.00, 740.00, 120.00, 60.00] worth 1699.52"
}

// Everyone leaves the fund at 64, so no move needs the marriage table, whose rows are all for 64.
fn verdict_on_unused_marriages(chances: [Rate]) -> Text {
  var plan = retirement(ages(64, 64), leaving: 1, interest: 0, shares: [1])
  plan.spouses.marriages =
    chances.map(chance => Marriage { ages: ages(64, 64), chance, age_difference: 0 })
  verdict(plan, someone("retired", 64, spouse: :assumed, amounts: [1000]))
}

test verdict_on_unused_marriages {
  [-0.1]           => "the marriage table is negative at age 64"
  [2]              => "the marriage table has a chance of more than one at age 64"
  [1.000000000001] => "the marriage table has a chance of more than one at age 64"
  [0.5, 0.5]       => "the marriage table has more than one entry at age 64"
  [0]              => "[1000.00] worth 1000.00"
  [1]              => "[1000.00] worth 1000.00"
}

test "a marriage table that no move uses needs no particular age" {
  var plan = small_plan()
  plan.spouses.marriages = [ages(20, 30), ages(90, 150)].map(span => Marriage {
    ages: span,
    chance: 0.5,
    age_difference: 0,
  })

  expect verdict(plan, pensioner_with(:assumed)) == "[1000.00, 500.00] worth 1400.00"
}

test read_rate {
  "0.0125"          => some(0.0125)
  "1.25e-2"         => some(0.0125)
  "0.0000000000001" => none
  "1,5"             => none
  ""                => none
}

test read_francs {
  "31250.5" => some(31250.50)
  "0.005"   => none
}
