// Compares the library's figures with the model's, and its refusals with the list of faults.

import ./faults { member_faults, plan_faults }
import ./fraction { Fraction }
import ./model { Figures, exact_figures, followed, interpolated, modeled, strays, whole_ages }
import /pensions { Basis, Member, compile }
import /src/assumptions { Assumptions }
import /src/refusal { Refusal }
import /src/valuation { Francs, Valuation }

fn expect_rounded(reported: Francs, exact: Fraction) {
  if not exact.is_below(Fraction(10_000_000_000)) {
    // From here on, a figure is only good to about 15 digits before it's rounded.
    error = exact.over(Fraction(1_000_000_000_000_000)).plus(Fraction(1, 200))
    expect exact.minus(error).is_below(Fraction.of_francs(reported))
    expect Fraction.of_francs(reported).is_below(exact.plus(error))
    return
  }

  // What's short of a half by less than a part in ten million million may go either way.
  centimes = exact.times(Fraction(100))
  raised = centimes.plus(centimes.over(Fraction(10_000_000_000_000)))
  least = centimes.plus(Fraction(1, 2)).to_int(:floor) else panic("too large")
  most = raised.minus(Fraction(1, 2)).to_int(:ceiling) else panic("too large")
  expect least <= reported.units <= most
}

// Counts the years up to the last in which a payment could be due.
fn years_due(benefits: [Figures]) -> Int {
  last =
    benefits.filter_map(figures => figures.payments.find_last_where(paid => paid.is_positive()))
  (last.max() else -1) + 1
}

// Whether the total, or a year's payments, come to more than this many francs.
fn exceeds(benefits: [Figures], francs: Int) -> Bool {
  var totals = List<Fraction>()
  for figures in benefits {
    totals.grow_to(figures.payments.size + 1, Fraction(0))
    for at, figure in figures.payments + [figures.value] { totals[at] = totals[at].plus(figure) }
  }

  totals.any(total => Fraction(francs).is_below(total))
}

// Whether interest could magnify a chance that's too small for a float, as README.md describes.
fn may_be_imprecise(plan: Assumptions, benefits: [Figures]) -> Bool {
  if plan.interest >= -0.85 { return false }
  var tiny = Fraction(1)
  for _ in 0..270 { tiny = tiny.over(Fraction(10)) }
  benefits.any(figures => figures.payments.any(paid => paid.is_positive() and paid.is_below(tiny)))
}

fn expect_figures(valuation: Valuation, benefits: [Figures]) {
  years = years_due(benefits)
  expect valuation.benefits.size == benefits.size and valuation.payments.size == years
  for at, benefit in valuation.benefits {
    expect_rounded(benefit.value, benefits[at].value)
    expect benefit.payments.size == years
    for year, paid in benefit.payments { expect_rounded(paid, benefits[at].payments[year]) }
  }
}

// Expects a refusal that names one of the member's faults, or else the model's figures.
fn expect_member_as_modeled(basis: Basis, plan: Assumptions, member: Member) {
  var found = member_faults(plan, member), by_age = List<List<Figures>>()
  if found.is_empty() {
    for whole in whole_ages(plan, member) {
      faults = member_faults(plan, whole)
      years = if faults.is_empty() { followed(plan, whole) } else { [] }
      found += faults + strays(plan, years)
      if found.is_empty() { by_age.push(modeled(plan, whole, years)) }
    }
  }

  if not found.is_empty() {
    expect basis.value(member) fails Refusal(refusal) and found.has(refusal)
    return
  }

  // At the top of 64 bits, 15 digits leave a hundred francs open.
  top = Int.max_value() / 100
  benefits = interpolated(by_age, member.months)
  valuation = basis.value(member) catch Refusal { reason: :too_large, .. } {
    expect exceeds(benefits, top - 100) or by_age.any(whole => may_be_imprecise(plan, whole))
    return
  }

  expect not exceeds(benefits, top + 100)
  expect_figures(valuation, benefits)
}

// Expects a refusal that names one of the plan's faults, or else the right answer for each member.
pub fn expect_as_modeled(plan: Assumptions, members: [Member]) {
  found = plan_faults(plan)
  if not found.is_empty() {
    expect compile(plan) fails Refusal(refusal) and found.has(refusal)
    return
  }

  basis = compile(plan)
  for member in members { expect_member_as_modeled(basis, plan, member) }
}

pub fn expect_valued_as_modeled(plan: Assumptions, member: Member) {
  expect_figures(compile(plan).value(member), exact_figures(plan, member))
}
