// Discounts expected payments, and rounds them for reporting. This is the only place that rounds
// money.

import ./cash_flows { CashFlow }
import ./precise { Precise }
import ./refusal { Refusal }
import ./tables { Rate }

// In C, this is a count of centimes.
pub type Francs = Decimal(2)

pub data BenefitValue {
  // What the benefit's expected payments are worth today.
  value: Francs,
  // What's expected to be paid in each year, undiscounted. Year 0 starts today.
  payments: List<Francs>,
}

pub data Valuation {
  // The sum of the benefits' values.
  total: Francs,
  // The sum of the benefits' payments in each year, up to the last in which one could be due.
  payments: List<Francs>,
  // One for each benefit, in the assumptions' order. Each has as many years as `payments`.
  benefits: List<BenefitValue>,
}

pub spec fn Valuation.adds_up(self) -> Bool {
  @total == @benefits.sum(benefit => benefit.value)
    and (every benefit in @benefits { benefit.payments.size == @payments.size })
    and every year, paid in @payments { paid == @benefits.sum(benefit => benefit.payments[year]) }
}

pub spec fn BenefitValue.is_never_negative(self) -> Bool {
  @value >= 0 and every paid in @payments { paid >= 0 }
}

// Whether each benefit has the value of its own unrounded payments.
pub spec fn Valuation.has_values_of(self, expected: [CashFlow], interest: Rate) -> Bool {
  interest > -1 and @benefits.size == expected.size and every at, benefit in @benefits {
    value_of(expected[at], interest) returns _ and benefit.value == value_of(expected[at], interest)
  }
}

// Whether each benefit's value is between those of these two sets of payments, if both have one.
pub spec fn Valuation.lies_between(
  self,
  younger: [CashFlow],
  older: [CashFlow],
  interest: Rate,
) -> Bool {
  interest > -1
    and @benefits.size == younger.size == older.size
    and every at, benefit in @benefits {
      if value_of(younger[at], interest) returns a and value_of(older[at], interest) returns b {
        min(a, b) <= benefit.value <= max(a, b)
      }
    }
}

// Takes each benefit's unrounded payments by year. The totals are sums of rounded figures, so that
// adding a benefit never moves a centime into or out of another.
pub fn Valuation.new(expected: [CashFlow], interest: Rate) -> Valuation fails Refusal {
  proved require interest > -1

  claim succeeds or fails Refusal { reason: :too_large, .. }
  claim if succeeds { result.adds_up() and result.benefits.size == expected.size }
  claim if succeeds {
    every benefit in result.benefits { benefit.is_never_negative() }
  }

  claim if succeeds { result.has_values_of(expected, interest) }

  years = expected.map(flow => max(flow.start.size, flow.end.size)).max() else 0
  var benefits = List<BenefitValue>()
  for flow in expected {
    invariant every benefit in benefits {
      benefit.payments.size == years and benefit.is_never_negative()
    }

    var payments = flow.by_year().map(paid => rounded(paid))
    payments.grow_to(years, 0)
    benefits.push(BenefitValue { value: value_of(flow, interest), payments })
  }

  var payments = List<Francs>()
  for year in 0..years {
    invariant payments.size == year

    // Each year so far adds up.
    invariant every done, paid in payments {
      paid == benefits.sum(benefit => benefit.payments[done])
    }

    payments.push(sum_of(benefits.map(benefit => benefit.payments[year])))
  }

  Valuation { total: sum_of(benefits.map(benefit => benefit.value)), payments, benefits }
}

// Takes each benefit's unrounded payments at two whole ages, for someone who's `months` past the
// younger.
pub fn Valuation.between(
  younger: [CashFlow],
  older: [CashFlow],
  months: Int,
  interest: Rate,
) -> Valuation fails Refusal {
  proved require interest > -1 and younger.size == older.size and 0 < months < 12

  claim succeeds or fails Refusal { reason: :too_large, .. }
  claim if succeeds { result.adds_up() and result.benefits.size == younger.size }
  claim if succeeds {
    every benefit in result.benefits { benefit.is_never_negative() }
  }

  claim if succeeds { result.lies_between(younger, older, interest) }

  var weighted = List.filled(younger.size, CashFlow {})
  for at, flow in younger {
    weighted[at].add(flow, Precise.ratio(12 - months, 12))
    weighted[at].add(older[at], Precise.ratio(months, 12))
  }

  // An exact value lies between those at the two ages, but a float's last digit can tip it just
  // outside. An age whose own value is too large to report sets no bounds.
  var valuation = Valuation.new(weighted, interest)
  for at, edit benefit in valuation.benefits {
    (a, b) = (value_of(younger[at], interest), value_of(older[at], interest)) catch _ { continue }
    benefit.value = benefit.value.clamp(min(a, b), max(a, b))
  }

  valuation.total = sum_of(valuation.benefits.map(benefit => benefit.value))
  valuation
}

fn value_of(flow: CashFlow, interest: Rate) -> Francs fails Refusal {
  proved require interest > -1

  discount = Precise.ratio(Rate(1).units, i128(Rate(1).units) + interest.units)
  rounded(present_value(flow.by_due_date(), discount))
}

fn present_value(yearly: [Precise], discount: Precise) -> Precise fails Refusal {
  var value = precise.zero
  for paid in reverse yearly {
    value = paid.plus(discount.times(value))

    // Interest near -100% can make a chance count that's too small for a float.
    if value.has_lost_digits() {
      fail Refusal { reason: :too_large, subject: "the rounding error in a value" }
    }
  }

  value
}

// A figure that's exactly on half a centime can come out a few parts in 10^16 short of it, since it
// ends as one float. It's raised by more than that, and by less than the part in 10^13 that
// README.md allows.
const half_margin = 1e-15

// Figures from here on aren't raised, since the margin would grow to whole centimes.
const exact_below = 1e10

fn rounded(figure: Precise) -> Francs fails Refusal {
  claim if succeeds { result >= 0 } else { fails Refusal { reason: :too_large, .. } }
  claim if 0.0 <= figure.float() < 1e10 { succeeds }

  francs = figure.float()
  if francs < exact_below {
    centimes = francs * 100.0 * (1.0 + half_margin)
    return Francs.units(centimes.round().to_int(low: 0) else fail too_large())
  }

  Francs.from_float(francs, :half_up) else fail too_large()
}

fn sum_of(figures: [Francs]) -> Francs fails Refusal {
  claim if succeeds { result == figures.sum() } else { fails Refusal { reason: :too_large, .. } }

  var sum = Francs(0)
  for figure in figures { sum = sum.checked_add(figure) else fail too_large() }
  sum
}

fn too_large() -> Refusal {
  Refusal { reason: :too_large, subject: "a payment or a value" }
}
