// What the actuaries describe: states, moves and the payments that are due in each state.

import ./names { are_distinct, check_distinct }
import ./refusal { Refusal }
import ./spouses { Spouses }
import ./states { Transitions }
import ./tables { Rate, Row, check_table, is_complete, is_sound_table }

// Whether an instalment is due at the start of its part of the year, or at the end.
pub type Timing = in_advance | in_arrears

// Money that's due each year in a state.
pub data Payment {
  state: Text,
  // The name of the member's amount that this is a share of.
  amount: Text,
  // The yearly share, by age. It needs every age of the state, and may be more than one.
  shares: List<Row>,
  // The number of equal instalments a year, from 1 to 12. Zero means one, as C leaves it zero.
  instalments: Int = 1,
  timing: Timing = :in_advance,
}

// The fractions of a yearly amount that count as due at the year's start and at its end.
pub data Weights { start: Int, end: Int, denominator: Int }

// An instalment that's due at the fraction f of a year counts 1 - f at its start, and f at its end.
pub fn Payment.weights(self) -> Weights {
  proved require 0 <= @instalments <= 12

  // The end's weight is the mean of f over the n instalments. Each f is a whole number of nths.
  spec n = max(@instalments, 1)
  spec nths = if @timing == :in_advance { range_list(0, n) } else { range_list(1, n + 1) }
  claim result.end * n * n == nths.sum() * result.denominator by { cases n }

  // Nothing is lost or paid twice.
  claim result.start >= 0 and result.end >= 0
  claim result.start + result.end == result.denominator and result.denominator > 0

  count = if @instalments == 0 { 1 } else { @instalments }
  match @timing {
    :in_advance => Weights { start: count + 1, end: count - 1, denominator: 2 * count }
    :in_arrears => Weights { start: count - 1, end: count + 1, denominator: 2 * count }
  }
}

// Payments whose values are reported together.
pub data Benefit { name: Text, payments: List<Payment> }

pub data Assumptions {
  // The yearly rate that payments are discounted at. It may be negative.
  interest: Rate,
  transitions: Transitions,
  spouses: Spouses = Spouses {},
  // The names of the amounts that each member has, such as an insured salary.
  amounts: List<Text>,
  benefits: List<Benefit>,
}

// Whether each payment has exactly one share for each age of its state.
pub spec fn Assumptions.has_every_share(self) -> Bool {
  every benefit in @benefits {
    every payment in benefit.payments { @has_shares_for(payment) }
  }
}

spec fn Assumptions.has_shares_for(self, payment: Payment) -> Bool {
  any state in @transitions.states {
    state.name == payment.state and is_complete(payment.shares, state.ages)
  }
}

// Whether a payment has a declared amount and state, a sound table of shares and a possible number
// of instalments.
pub spec fn Assumptions.allows(self, payment: Payment) -> Bool {
  @amounts.has(payment.amount)
    and @transitions.states.find_where(state => state.name == payment.state) is some(at)
    and is_sound_table(payment.shares, @transitions.states[at].ages)
    and 0 <= payment.instalments <= 12
}

// All that's asked of assumptions.
pub spec fn Assumptions.is_sound(self) -> Bool {
  @interest > -1
    and @transitions.is_sound()
    and @spouses.is_sound(@transitions)
    and are_distinct(@amounts)
    and are_distinct(@benefits.map(benefit => benefit.name))
    and every benefit in @benefits {
      every payment in benefit.payments { @allows(payment) }
    }
}

pub spec fn Assumptions.payment_count(self) -> Int {
  @benefits.sum(benefit => benefit.payments.size)
}

pub fn Assumptions.check(self) fails Refusal {
  claim succeeds == @is_sound()
  claim if succeeds { @has_every_share() }
  claim if fails Refusal { reason: :over_one, .. } { not @transitions.has_possible_chances() }

  if @interest <= -1 {
    fail Refusal { reason: :bad_interest, subject: "the interest rate" }
  }

  @transitions.check()
  @spouses.check(@transitions)
  check_distinct(@amounts, "amount")
  check_distinct(@benefits.map(benefit => benefit.name), "benefit")
  for benefit in @benefits {
    for payment in benefit.payments { @check_payment(payment, benefit.name) }
  }
}

pub fn Assumptions.amount_position(self, name: Str) -> Size fails Refusal {
  @amounts.find_where(amount => amount == name) else fail names.unknown("amount", name)
}

fn Assumptions.check_payment(self, payment: Payment, benefit_name: Str) fails Refusal {
  claim succeeds == @allows(payment)
  claim if succeeds { @has_shares_for(payment) }
  claim never fails Refusal { reason: :over_one, .. }

  _ = @amount_position(payment.amount)
  state = @transitions.states[@transitions.position(payment.state)]
  subject = "{names.label("benefit", benefit_name)} in {state.label()}"
  check_table(payment.shares, state.ages, subject)
  if not 0 <= payment.instalments <= 12 { fail Refusal { reason: :bad_instalments, subject } }
}
