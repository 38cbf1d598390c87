// Compares the library with a plain model, which compiles nothing and follows a household forward
// through the tables, a year at a time, in exact fractions.

import random
import ./faults { Faults, age_faults, covers, find_state, member_faults, plan_faults }
import ./fraction { Fraction }
import ./plans { any_member, any_member_with_months, any_plan, any_rate, retired, with_months }
import ./shapes { any_members, any_shape, any_short_shape }
import /pensions { Basis, Member, compile }
import /src/assumptions { Assumptions, Benefit, Payment }
import /src/refusal { Refusal }
import /src/samples
import /src/spouses { Spouse }
import /src/states { State }
import /src/tables { Ages, Rate, Row }
import /src/valuation { Francs, Valuation }

// The person who's in a state, and the spouse whom they'd leave.
data Household { state: Text, age: Int, spouse: Spouse }

type Chances = Map<Household, Fraction>

fn look_up(rows: [Row], age: Int) -> Rate {
  (rows.first_where(row => row.ages.first <= age <= row.ages.last) else panic("no row")).rate
}

fn state_named(plan: Assumptions, name: Str) -> State {
  find_state(plan, name) else panic("no state")
}

// Adds to `next` the households that one becomes, a year later, by going to another state.
fn arrive(edit next: Chances, plan: Assumptions, from: Household, to: Str, chance: Fraction) {
  is_death = state_named(plan, to).life != state_named(plan, from.state).life
  older = Household { state: to, age: from.age + 1, spouse: from.spouse }
  match from.spouse {
    :aged(age) => {
      dies = look_up((plan.spouses.life_table else panic("no table")).deaths, age)
      if is_death {
        add(
          edit next,
          Household { state: to, age: age + 1, spouse: :nobody },
          chance.times(Fraction.of_rate(1 - dies)),
        )
      } else {
        add(
          edit next,
          Household { ..older, spouse: :aged(age + 1) },
          chance.times(Fraction.of_rate(1 - dies)),
        )
        add(edit next, Household { ..older, spouse: :nobody }, chance.times(Fraction.of_rate(dies)))
      }
    }
    :assumed if is_death => {
      marriage = plan.spouses.marriages.first_where(
        row => row.ages.first <= from.age <= row.ages.last
      ) else panic("no marriage")
      widow = Household { state: to, age: older.age + marriage.age_difference, spouse: :nobody }
      add(edit next, widow, chance.times(Fraction.of_rate(marriage.chance)))
    }
    else => if not is_death { add(edit next, older, chance) }
  }
}

fn add(edit chances: Chances, household: Household, chance: Fraction) {
  if not chance.is_positive() { return }
  edit sum = chances.get_or_insert(household, Fraction(0))
  sum = sum.plus(chance)
}

// A year's moves are made by its end. Those who made none are only a year older, or in a `next`
// state, at the start of the following year.
type Until = end_of_year | start_of_next

// Returns who's in each state after a year, with the age that their share goes by.
fn after_a_year(plan: Assumptions, now: Chances, until: Until) -> Chances {
  var next: Chances = Map()
  for household, chance in now {
    state = state_named(plan, household.state)
    if not covers(state.ages, household.age) { continue }  // `strays` reports these.

    var staying = Rate(1)
    for move in plan.transitions.moves {
      if move.from != household.state { continue }
      moving = look_up(move.chances, household.age)
      staying -= moving
      if move.to is some(to) {
        arrive(edit next, plan, household, to, chance.times(Fraction.of_rate(moving)))
      }
    }

    stayed = chance.times(Fraction.of_rate(staying))
    match until {
      :end_of_year => add(edit next, household, stayed)
      :start_of_next => {
        to = if household.age == state.ages.last { state.next else state.name } else { state.name }
        arrive(edit next, plan, household, to, stayed)
      }
    }
  }

  next
}

type Part = start | end

// Each count of instalments divides this, and a common denominator keeps long sums small.
const ticks_in_year = 27_720

// Adds up what each instalment puts on one part of the year.
fn weight(payment: Payment, part: Part) -> Fraction {
  count = max(payment.instalments, 1)
  interval = ticks_in_year / count
  var sum = 0
  for i in 0..count {
    gone = interval * if payment.timing == :in_advance { i } else { i + 1 }
    sum += interval * if part == :start { ticks_in_year - gone } else { gone }
  }

  Fraction(sum, ticks_in_year * ticks_in_year)
}

fn due(plan: Assumptions, member: Member, benefit: Benefit, now: Chances, part: Part) -> Fraction {
  var sum = Fraction(0)
  for household, chance in now {
    for payment in benefit.payments {
      if payment.state != household.state { continue }
      amount = member.amounts[plan.amounts.find(payment.amount) else panic("no amount")]
      share = Fraction.of_rate(look_up(payment.shares, household.age)).times(weight(payment, part))
      sum = sum.plus(chance.times(share).times(Fraction.of_francs(amount)))
    }
  }

  sum
}

// One benefit's unrounded figures.
data Figures { payments: List<Fraction>, value: Fraction }

// Returns where the household may be at the start of each year.
fn followed(plan: Assumptions, member: Member) -> List<Chances> {
  household = Household { state: member.state.utf8_lossy(), age: member.age, spouse: member.spouse }
  var now: Chances = Map.of_pairs([(household, Fraction(1))]), years = List<Chances>()
  while not now.is_empty() {
    years.push(now)
    now = after_a_year(plan, now, :start_of_next)
  }

  years
}

// Finds each household that reaches a state at an age that it lacks.
fn strays(plan: Assumptions, years: [Chances]) -> Faults {
  years
    .flat_map(chances => chances.keys())
    .flat_map(household => age_faults(state_named(plan, household.state), household.age))
}

fn modeled(plan: Assumptions, member: Member, years: [Chances]) -> List<Figures> {
  growth = Fraction(1).plus(Fraction.of_rate(plan.interest))
  year_ends = years.map(chances => after_a_year(plan, chances, :end_of_year))
  plan.benefits.map(benefit => {
    // The value is the sum that would grow to as much as the payments do, if they were all saved.
    var saved = Fraction(0), from_one_franc = Fraction(1), payments = List<Fraction>()
    for year, chances in years {
      start = due(plan, member, benefit, chances, :start)
      end = due(plan, member, benefit, year_ends[year], :end)
      payments.push(start.plus(end))
      saved = saved.plus(start).times(growth).plus(end)
      from_one_franc = from_one_franc.times(growth)
    }

    Figures { payments, value: saved.over(from_one_franc) }
  })
}

// The member at their whole age and, if they have months, a year older.
pub fn whole_ages(plan: Assumptions, member: Member) -> List<Member> {
  younger = Member { ..member, months: 0 }
  if member.months == 0 { return [younger] }
  var older = Member { ..younger, age: member.age + 1 }
  if member.spouse is :aged(age) { older.spouse = :aged(older.age + (age - member.age)) }
  state = state_named(plan, member.state.utf8_lossy())
  if not covers(state.ages, older.age) and state.next is some(next) { older.state = next.bytes }
  [younger, older]
}

// Weights the benefits' figures at each whole age.
fn interpolated(by_age: [List<Figures>], months: Int) -> List<Figures> {
  weights = [Fraction(12 - months, 12), Fraction(months, 12)]
  var sums = by_age[0].map(_ => Figures { payments: [], value: Fraction(0) })
  for i, benefits in by_age {
    for at, figures in benefits {
      edit sum = sums[at]
      sum.value = sum.value.plus(figures.value.times(weights[i]))
      sum.payments.grow_to(figures.payments.size, Fraction(0))
      for year, paid in figures.payments {
        sum.payments[year] = sum.payments[year].plus(paid.times(weights[i]))
      }
    }
  }

  sums
}

// Returns the figures of a member who has no faults.
fn exact_figures(plan: Assumptions, member: Member) -> List<Figures> {
  by_age = whole_ages(plan, member).map(whole => modeled(plan, whole, followed(plan, whole)))
  interpolated(by_age, member.months)
}

fn expect_rounded(reported: Francs, exact: Fraction) {
  if not exact.is_below(Fraction(10_000_000_000)) {
    // From here on, a figure is only good to about 15 digits before it's rounded.
    error = exact.over(Fraction(1_000_000_000_000_000)).plus(Fraction(1, 200))
    expect exact.minus(error).is_below(Fraction.of_francs(reported))
    expect Fraction.of_francs(reported).is_below(exact.plus(error))
    return
  }

  // What's short of a half by less than a part in ten million million may go either way.
  centimes = exact.times(Fraction(100))
  raised = centimes.plus(centimes.over(Fraction(10_000_000_000_000)))
  least = centimes.plus(Fraction(1, 2)).to_int(:floor) else panic("too large")
  most = raised.minus(Fraction(1, 2)).to_int(:ceiling) else panic("too large")
  expect least <= reported.units <= most
}

// Counts the years up to the last in which a payment could be due.
fn years_due(benefits: [Figures]) -> Int {
  last =
    benefits.filter_map(figures => figures.payments.find_last_where(paid => paid.is_positive()))
  (last.max() else -1) + 1
}

// Whether the total, or a year's payments, come to more than this many francs.
fn exceeds(benefits: [Figures], francs: Int) -> Bool {
  var totals = List<Fraction>()
  for figures in benefits {
    totals.grow_to(figures.payments.size + 1, Fraction(0))
    for at, figure in figures.payments + [figures.value] { totals[at] = totals[at].plus(figure) }
  }

  totals.any(total => Fraction(francs).is_below(total))
}

// Whether interest could magnify a chance that's too small for a float, as README.md describes.
fn may_be_imprecise(plan: Assumptions, benefits: [Figures]) -> Bool {
  if plan.interest >= -0.85 { return false }
  var tiny = Fraction(1)
  for _ in 0..270 { tiny = tiny.over(Fraction(10)) }
  benefits.any(figures => figures.payments.any(paid => paid.is_positive() and paid.is_below(tiny)))
}

fn expect_figures(valuation: Valuation, benefits: [Figures]) {
  years = years_due(benefits)
  expect valuation.benefits.size == benefits.size and valuation.payments.size == years
  for at, benefit in valuation.benefits {
    expect_rounded(benefit.value, benefits[at].value)
    expect benefit.payments.size == years
    for year, paid in benefit.payments { expect_rounded(paid, benefits[at].payments[year]) }
  }
}

// Expects a refusal that names one of the member's faults, or else the model's figures.
fn expect_member_as_modeled(basis: Basis, plan: Assumptions, member: Member) {
  var found = member_faults(plan, member), by_age = List<List<Figures>>()
  if found.is_empty() {
    for whole in whole_ages(plan, member) {
      faults = member_faults(plan, whole)
      years = if faults.is_empty() { followed(plan, whole) } else { [] }
      found += faults + strays(plan, years)
      if found.is_empty() { by_age.push(modeled(plan, whole, years)) }
    }
  }

  if not found.is_empty() {
    expect basis.value(member) fails Refusal(refusal) and found.has(refusal)
    return
  }

  // At the top of 64 bits, 15 digits leave a hundred francs open.
  top = Int.max_value() / 100
  benefits = interpolated(by_age, member.months)
  valuation = basis.value(member) catch Refusal { reason: :too_large, .. } {
    expect exceeds(benefits, top - 100) or by_age.any(whole => may_be_imprecise(plan, whole))
    return
  }

  expect not exceeds(benefits, top + 100)
  expect_figures(valuation, benefits)
}

// Expects a refusal that names one of the plan's faults, or else the right answer for each member.
pub fn expect_as_modeled(plan: Assumptions, members: [Member]) {
  found = plan_faults(plan)
  if not found.is_empty() {
    expect compile(plan) fails Refusal(refusal) and found.has(refusal)
    return
  }

  basis = compile(plan)
  for member in members { expect_member_as_modeled(basis, plan, member) }
}

fn expect_valued_as_modeled(plan: Assumptions, member: Member) {
  expect_figures(compile(plan).value(member), exact_figures(plan, member))
}

test "every figure agrees with following the household year by year" (seed: u32) {
  var rng = random.new(seed)
  plan = any_plan(edit rng)
  for state in plan.transitions.states {
    expect_valued_as_modeled(plan, any_member(edit rng, plan, state))
  }
}

test "with months, every figure agrees with weighting the two whole ages" (seed: u32) {
  var rng = random.new(seed)
  plan = any_plan(edit rng)
  for state in plan.transitions.states {
    expect_valued_as_modeled(plan, any_member_with_months(edit rng, plan, state))
  }
}

fn expect_shape_as_modeled(edit rng: random.Rng, plan: Assumptions) {
  expect plan_faults(plan) == []
  members = plan.transitions.states.flat_map(state => any_members(edit rng, plan, state))
  expect_as_modeled(plan, members)
}

test "a sound plan of any shape is accepted, and agrees with the model" (seed: u32) {
  var rng = random.new(seed)
  plan = any_short_shape(edit rng)
  expect_shape_as_modeled(edit rng, plan)
}

test "members with months agree with the model in a plan of any shape" (seed: u32) {
  var rng = random.new(seed)
  plan = any_short_shape(edit rng)
  members = plan.transitions.states.flat_map(state => any_members(edit rng, plan, state))
  expect_as_modeled(plan, with_months(edit rng, members))
}

test "members with months at any state's last age agree with the model" (seed: u32) {
  var rng = random.new(seed)
  plan = any_short_shape(edit rng)
  members = plan.transitions.states.flat_map(
    state => any_members(edit rng, plan, state)
      .map(member => Member { ..member, age: state.ages.last })
  )
  expect_as_modeled(plan, with_months(edit rng, members))
}

test "a plan for whole lifetimes is accepted, and agrees with the model" {
  set_time_limit(120s)
  var rng = random.new(each(0..24))
  lifetime = Ages { first: 0, last: 150 }
  plan = any_shape(edit rng, members: lifetime, spouses: lifetime, most: 0.05)
  expect_shape_as_modeled(edit rng, plan)
}

// Pays a share of one centime in every state, which moves each figure by very fine steps.
fn top_up(plan: Assumptions, share: Rate) -> List<Payment> {
  plan.transitions.states.map(state => samples.flat(state.name, "centime", share))
}

// The least share of a top-up that takes a figure to the next half centime, and the greatest with
// which it still has to go down. One that's negative or too large for a Rate is left out.
fn shares_around_half(figure: Fraction, whole_top_up: Fraction) -> List<Rate> {
  if not whole_top_up.is_positive() { return [] }
  centimes = figure.times(Fraction(100)).to_int(:half_up) else panic("too large")
  half = Fraction(2 * centimes + 1, 200)
  short = half.times(Fraction(10_000_000_000_000, 10_000_000_000_001))
  step = whole_top_up.times(Fraction.of_rate(Rate.units(1)))
  [half.minus(figure).over(step).to_int(:ceiling), short.minus(figure).over(step).to_int(:floor)]
    .filter_map(steps => Rate.units(try steps))
    .filter(share => share >= 0)
}

// A drawn figure is hardly ever near a half. So this tops up copies of the first benefit until its
// value, or one year's payment, is as close to each side of a half as the rule reaches.
fn expect_halves_as_modeled(edit rng: random.Rng, take plan: Assumptions, take member: Member) {
  plan.amounts.push("centime")
  member.amounts.push(0.01)
  benefit = copy plan.benefits[0]
  plan.benefits = [benefit, Benefit { name: "top-up", payments: top_up(plan, 1) }]
  [base, extra] = exact_figures(plan, member) else panic("the plan has two benefits")

  year = rng.below(base.payments.size)
  shares = shares_around_half(base.value, extra.value)
    + shares_around_half(base.payments[year], extra.payments[year])
  expect not shares.is_empty()
  plan.benefits = List.filled_by(shares.size, i => Benefit {
    name: "benefit {i}",
    payments: benefit.payments + top_up(plan, shares[i]),
  })

  expect_valued_as_modeled(plan, member)
}

test "any figure goes up on half a centime, and down just short of it" (seed: u32) {
  var rng = random.new(seed)
  plan = any_plan(edit rng)
  member = any_member(edit rng, plan, plan.transitions.states[0])
  expect_halves_as_modeled(edit rng, plan, member)
}

test "with months, any figure goes up on half a centime, and down just short of it" (seed: u32) {
  var rng = random.new(seed)
  plan = any_plan(edit rng)
  member = any_member_with_months(edit rng, plan, plan.transitions.states[0])
  expect_halves_as_modeled(edit rng, plan, member)
}

fn new_pensioner(edit rng: random.Rng, plan: Assumptions) -> Member {
  state = plan.transitions.states[0]
  Member { ..any_member(edit rng, plan, state), age: state.ages.first, spouse: :nobody }
}

test "halves are rounded rightly after 150 years" {
  var rng = random.new(each(0..8))
  leaving = any_rate(edit rng, 0.01)
  interest = any_rate(edit rng, 0.06) - 0.03
  plan = samples.retirement(Ages { first: 0, last: 150 }, leaving, interest, shares: [0.7])
  member = new_pensioner(edit rng, plan)
  expect_halves_as_modeled(edit rng, samples.paid_in(plan, each(1, 12)), member)
}

test "halves are rounded rightly when interest is close to -100%" (seed: u32) {
  var rng = random.new(seed)
  growth = Rate.units(1 + rng.below(10.pow(rng.below(12))))
  plan = samples.retirement(retired, leaving: 1 - growth, interest: growth - 1, shares: [0.7])
  member = new_pensioner(edit rng, plan)
  expect_halves_as_modeled(edit rng, plan, member)
}

test "halves are rounded rightly in a benefit of 10,000 payments" {
  var rng = random.new(each(0..4))
  var plan = samples.retirement(Ages { first: 64, last: 64 }, leaving: 1, interest: 0, shares: [1])
  plan.benefits[0].payments = List.filled(10_000, samples.flat("retired", "pension", 0.00007))
  member = new_pensioner(edit rng, plan)
  expect_halves_as_modeled(edit rng, plan, member)
}
