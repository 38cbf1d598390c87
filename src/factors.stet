// Compiles assumptions into yearly factors, which don't depend on any member's amounts.

import ./assumptions { Assumptions, Payment, Weights }
import ./cash_flows { CashFlow, Yearly, add_scaled, is_nonzero_in }
import ./precise { Precise }
import ./refusal { Refusal }
import ./states { Destination, Life, State, Transitions }
import ./tables { is_sound_table, max_age, rate_at }

// The part of a yearly share that counts as due at the year's end. `payment` is a position in
// `Factors.payments`.
pub data EndPart { payment: Size, share: Precise }

// What's expected for someone who's in one state, at one age.
pub data Factors {
  // For each payment of each benefit, in order, what's paid for one franc of its amount.
  payments: List<CashFlow>,
  // For each state, the chance that the member dies during a year by a move into it. What's paid
  // after that depends on the spouse, so it isn't in `payments`.
  deaths: List<Yearly>,
  // The end parts of this state's shares at this age. They go to those who stay for this year, and
  // to those who arrived by a move during the year before.
  end_parts: List<EndPart>,
}

// The factors for every age of every state, by the state's position and the age.
pub type FactorTable { entries: Map<(Size, Int), Factors> }

// Whether these factors, for someone of this age, have each payment and state of the assumptions,
// and no death that the moves don't allow.
pub spec fn Factors.fits(self, assumptions: Assumptions, life: Life, age: Int) -> Bool {
  transitions = assumptions.transitions
  @payments.size == assumptions.payment_count()
    and (every part in @end_parts { part.payment < @payments.size })
    and @deaths.size == transitions.states.size
    and every into, deaths in @deaths {
      every year in 0..deaths.size {
        if is_nonzero_in(deaths, year) {
          life == :member and transitions.lists_death_at_age(transitions.states[into], age + year)
        }
      }
    }
}

// Whether these factors give a chance to just the deaths that are possible from this state and age.
pub spec fn Factors.has_deaths_of(self, transitions: Transitions, from: State, age: Int) -> Bool {
  @deaths.size == transitions.states.size and every at, into in transitions.states {
    every year: Int {
      is_nonzero_in(@deaths[at], year) == transitions.reaches_death_in_year(from, age, into, year)
    }
  }
}

// Whether each state has factors for its own ages and no others, all of which fit the assumptions.
pub spec fn FactorTable.fits(self, assumptions: Assumptions) -> Bool {
  @entries_fit(assumptions) and every position, state in assumptions.transitions.states {
    every age: Int { @has(position, age) == state.ages.spans(age) }
  }
}

spec fn FactorTable.entries_fit(self, assumptions: Assumptions) -> Bool {
  every key, factors in @entries {
    assumptions.transitions.states.get(key.0) is some(state)
      and factors.fits(assumptions, state.life, key.1)
      and factors.has_deaths_of(assumptions.transitions, state, key.1)
  }
}

pub spec fn FactorTable.has(self, state: Size, age: Int) -> Bool { @entries.has((state, age)) }

// This works down from the oldest age, since the factors at one age are this year's payments and
// then a mix of the next age's factors.
pub fn FactorTable.new(assumptions: Assumptions) -> FactorTable fails Refusal {
  proved require assumptions.is_sound()

  claim terminates
  claim succeeds and result.fits(assumptions)

  payments = assumptions.benefits.flat_map(benefit => benefit.payments)
  prove payments.size == assumptions.payment_count()
  states = assumptions.transitions.states
  var compiled = FactorTable { entries: Map() }
  for age in reverse 0..=max_age {
    // The factors so far fit the assumptions.
    invariant compiled.entries_fit(assumptions)

    // The older ages are done.
    invariant every at, state in states {
      every other: Int {
        compiled.has(at, other) == (state.ages.spans(other) and other > age)
      }
    }

    for position, state in states {
      invariant every at, each in states {
        every other: Int {
          compiled.has(at, other)
            == (each.ages.spans(other) and (other > age or (other == age and at < position)))
        }
      }

      if state.ages.has(age) {
        compiled.entries[(position, age)] =
          compiled.from_next_age(assumptions, payments, state, age)
      }
    }
  }

  compiled
}

// Works out a state's factors at one age. `payments` has those of every benefit, in order.
fn FactorTable.from_next_age(
  self,
  assumptions: Assumptions,
  payments: [Payment],
  state: State,
  age: Int,
) -> Factors fails Refusal {
  proved require assumptions.transitions.is_sound()
  proved require assumptions.transitions.states.has(state) and state.ages.spans(age)
  proved require payments.size == assumptions.payment_count()
  proved require every payment in payments { assumptions.allows(payment) }
  proved require @entries_fit(assumptions)
  proved require every at, next in assumptions.transitions.states {
    if next.ages.spans(age + 1) { @has(at, age + 1) }
  }

  claim succeeds and result.fits(assumptions, state.life, age)
  claim succeeds and result.has_deaths_of(assumptions.transitions, state, age)

  states = assumptions.transitions.states
  var factors = Factors.before_moves(payments, state, age, states.size)
  destinations = assumptions.transitions.destinations(state, age)
  for done, Destination { to, chance, is_move } in destinations {
    invariant factors.fits(assumptions, state.life, age)

    // The deaths so far are those that begin with one of the destinations so far.
    invariant every at, into in states {
      every year: Int {
        is_nonzero_in(factors.deaths[at], year) == any i in 0..done {
          if states[destinations[i].to].life == state.life {
            assumptions.transitions.reaches_death_in_year(
              states[destinations[i].to],
              age + 1,
              into,
              year - 1,
            )
          } else {
            destinations[i].to == at and year == 0
          }
        }
      }
    }

    if states[to].life == state.life {
      later = @at(to, age + 1)
      due = if is_move { later.end_parts } else { factors.end_parts }
      factors.add_end_parts(due, Precise.of_rate(chance), year: 0)
      factors.add_later(later, Precise.of_rate(chance), delay: 1)
    } else {
      add_scaled(edit factors.deaths[to], [precise.one], Precise.of_rate(chance))
    }
  }

  factors
}

pub fn FactorTable.at(self, state: Size, age: Int) -> read Factors {
  proved require @has(state, age)

  claim identical(result, @entries[(state, age)])

  @entries.get((state, age)) else panic("a state's age is checked before its factors are read")
}

// Adds what's expected from a state that's reached with this chance, `delay` years from now.
pub fn Factors.add_later(edit self, later: Factors, chance: Precise, delay: Size) {
  proved require later.payments.size == @payments.size and later.deaths.size == @deaths.size

  claim @payments.size == later.payments.size and @deaths.size == later.deaths.size
  claim every at, deaths in @deaths {
    every year: Int {
      is_nonzero_in(deaths, year)
        == (is_nonzero_in((old @deaths)[at], year)
          or (not chance.is_zero() and is_nonzero_in(later.deaths[at], year - delay)))
    }
  }

  for at, flow in later.payments { @payments[at].add(flow, chance, delay) }
  for at, yearly in later.deaths { add_scaled(edit @deaths[at], yearly, chance, delay) }
}

// Adds what's due at the end of a year to someone who, with this chance, is then in a state.
pub fn Factors.add_end_parts(edit self, parts: [EndPart], chance: Precise, year: Size) {
  proved require every part in parts { part.payment < @payments.size }

  claim @payments.size == old @payments.size

  for part in parts {
    add_scaled(edit @payments[part.payment].end, [part.share], chance, year)
  }
}

spec fn is_paid(payment: Payment, state: State, age: Int) -> Bool {
  payment.state == state.name and rate_at(payment.shares, age) != 0
}

spec fn has_start_part(payment: Payment, state: State, age: Int) -> Bool {
  is_paid(payment, state, age) and (payment.instalments > 1 or payment.timing == :in_advance)
}

spec fn has_end_part(payment: Payment, state: State, age: Int) -> Bool {
  is_paid(payment, state, age) and (payment.instalments > 1 or payment.timing == :in_arrears)
}

// Begins a state's factors at one age with its own shares. A start part is certain to be paid, so
// it goes straight into `payments`. An end part is kept aside, since the moves decide who gets it.
fn Factors.before_moves(payments: [Payment], state: State, age: Int, state_count: Size) -> Factors {
  proved require state.ages.spans(age)
  proved require every payment in payments { can_split(payment, state) }

  claim result.payments.size == payments.size
  claim every part in result.end_parts { part.payment < payments.size }
  claim result.deaths.size == state_count and every deaths in result.deaths { deaths.is_empty() }

  // No part is left out, made up or there twice.
  claim every at, payment in payments {
    result.payments[at].start.size == Int(has_start_part(payment, state, age))
      and result.payments[at].end.is_empty()
      and result.end_parts.count(part => part.payment == at)
        == Int(has_end_part(payment, state, age))
  }

  var flows = List.filled(payments.size, CashFlow {}), end_parts = List<EndPart>()
  for at, payment in payments {
    invariant every other, each in payments {
      end_parts.count(part => part.payment == other)
        == Int(other < at and has_end_part(each, state, age))
    }

    SplitShare { start, end } = split_share(payment, state, age)
    if start is some(share) { flows[at].start = [share] }
    if end is some(share) { end_parts.push(EndPart { payment: at, share }) }
  }

  Factors { payments: flows, deaths: List.filled(state_count, Yearly()), end_parts }
}

spec fn can_split(payment: Payment, state: State) -> Bool {
  0 <= payment.instalments <= 12
    and if payment.state == state.name { is_sound_table(payment.shares, state.ages) }
}

// The parts of a yearly share that count as due at the year's start and at its end. A part that
// would be zero is none.
data SplitShare { start: Precise? = none, end: Precise? = none }

fn split_share(payment: Payment, state: State, age: Int) -> SplitShare {
  proved require state.ages.spans(age) and can_split(payment, state)

  claim (result.start is not none) == has_start_part(payment, state, age)
  claim (result.end is not none) == has_end_part(payment, state, age)

  share = yearly_share(payment, state, age) else return SplitShare {}
  Weights { start, end, denominator } = payment.weights()
  SplitShare {
    start: if start > 0 { share.times(Precise.ratio(start, denominator)) } else { none },
    end: if end > 0 { share.times(Precise.ratio(end, denominator)) } else { none },
  }
}

fn yearly_share(payment: Payment, state: State, age: Int) -> Precise? {
  proved require state.ages.spans(age)
  proved require if payment.state == state.name { is_sound_table(payment.shares, state.ages) }

  claim (result is none) == (payment.state != state.name or rate_at(payment.shares, age) == 0)

  if payment.state != state.name { return none }
  share = rate_at(payment.shares, age) else panic("a checked payment has every age of its state")
  if share == 0 { none } else { Precise.of_rate(share) }
}
