// Uses the model to put drawn figures on half a centime, and just short of it.

import random
import ./comparison { expect_valued_as_modeled }
import ./fraction { Fraction }
import ./model { exact_figures }
import ./plans { any_member, any_member_with_months, any_plan, any_rate, retired }
import /pensions { Member }
import /src/assumptions { Assumptions, Benefit, Payment }
import /src/samples
import /src/tables { Ages, Rate }

// Pays a share of one centime in every state, which moves each figure by very fine steps.
fn top_up(plan: Assumptions, share: Rate) -> List<Payment> {
  plan.transitions.states.map(state => samples.flat(state.name, "centime", share))
}

// The least share of a top-up that takes a figure to the next half centime, and the greatest with
// which it still has to go down. One that's negative or too large for a Rate is left out.
fn shares_around_half(figure: Fraction, whole_top_up: Fraction) -> List<Rate> {
  if not whole_top_up.is_positive() { return [] }
  centimes = figure.times(Fraction(100)).to_int(:half_up) else panic("too large")
  half = Fraction(2 * centimes + 1, 200)
  short = half.times(Fraction(10_000_000_000_000, 10_000_000_000_001))
  step = whole_top_up.times(Fraction.of_rate(Rate.units(1)))
  [half.minus(figure).over(step).to_int(:ceiling), short.minus(figure).over(step).to_int(:floor)]
    .filter_map(steps => Rate.units(try steps))
    .filter(share => share >= 0)
}

// A drawn figure is hardly ever near a half. So this tops up copies of the first benefit until its
// value, or one year's payment, is as close to each side of a half as the rule reaches.
fn expect_halves_as_modeled(edit rng: random.Rng, take plan: Assumptions, take member: Member) {
  plan.amounts.push("centime")
  member.amounts.push(0.01)
  benefit = copy plan.benefits[0]
  plan.benefits = [benefit, Benefit { name: "top-up", payments: top_up(plan, 1) }]
  [base, extra] = exact_figures(plan, member) else panic("the plan has two benefits")

  year = rng.below(base.payments.size)
  shares = shares_around_half(base.value, extra.value)
    + shares_around_half(base.payments[year], extra.payments[year])
  expect not shares.is_empty()
  plan.benefits = List.filled_by(shares.size, i => Benefit {
    name: "benefit {i}",
    payments: benefit.payments + top_up(plan, shares[i]),
  })

  expect_valued_as_modeled(plan, member)
}

test "any figure goes up on half a centime, and down just short of it" (seed: u32) {
  var rng = random.new(seed)
  plan = any_plan(edit rng)
  member = any_member(edit rng, plan, plan.transitions.states[0])
  expect_halves_as_modeled(edit rng, plan, member)
}

test "with months, any figure goes up on half a centime, and down just short of it" (seed: u32) {
  var rng = random.new(seed)
  plan = any_plan(edit rng)
  member = any_member_with_months(edit rng, plan, plan.transitions.states[0])
  expect_halves_as_modeled(edit rng, plan, member)
}

fn new_pensioner(edit rng: random.Rng, plan: Assumptions) -> Member {
  state = plan.transitions.states[0]
  Member { ..any_member(edit rng, plan, state), age: state.ages.first, spouse: :nobody }
}

test "halves are rounded rightly after 150 years" {
  var rng = random.new(each(0..8))
  leaving = any_rate(edit rng, 0.01)
  interest = any_rate(edit rng, 0.06) - 0.03
  plan = samples.retirement(Ages { first: 0, last: 150 }, leaving, interest, shares: [0.7])
  member = new_pensioner(edit rng, plan)
  expect_halves_as_modeled(edit rng, samples.paid_in(plan, each(1, 12)), member)
}

test "halves are rounded rightly when interest is close to -100%" (seed: u32) {
  var rng = random.new(seed)
  growth = Rate.units(1 + rng.below(10.pow(rng.below(12))))
  plan = samples.retirement(retired, leaving: 1 - growth, interest: growth - 1, shares: [0.7])
  member = new_pensioner(edit rng, plan)
  expect_halves_as_modeled(edit rng, plan, member)
}

test "halves are rounded rightly in a benefit of 10,000 payments" {
  var rng = random.new(each(0..4))
  var plan = samples.retirement(Ages { first: 64, last: 64 }, leaving: 1, interest: 0, shares: [1])
  plan.benefits[0].payments = List.filled(10_000, samples.flat("retired", "pension", 0.00007))
  member = new_pensioner(edit rng, plan)
  expect_halves_as_modeled(edit rng, plan, member)
}
